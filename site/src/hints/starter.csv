word,Arabic,Bengali,Hindi,Nepali,Tagalog,Urdu
pipe,ماسورة,পাইপ,पाइप,पाइप,tubo,پائپ
plank,لوح خشب,তক্তা,तख़्ता,फल्याक,tabla,تختہ
ladder,سلّم,মই,सीढ़ी,भर्‍याङ,hagdan,سیڑھی
chain,سلسلة,শিকল,ज़ंजीर,सिक्री,kadena,زنجیر
bucket,دلو,বালতি,बाल्टी,बाल्टिन,timba,بالٹی
brick,طوبة,ইট,ईंट,इँटा,ladrilyo,اینٹ
cone,مخروط مرور,ট্রাফিক কোন,ट्रैफ़िक कोन,ट्राफिक कोन,kono,ٹریفک کون
bag,كيس,বস্তা,बोरी,बोरा,sako,بوری
one,واحد,এক,एक,एक,isa,ایک
two,اثنان,দুই,दो,दुई,dalawa,دو
three,ثلاثة,তিন,तीन,तीन,tatlo,تین
four,أربعة,চার,चार,चार,apat,چار
five,خمسة,পাঁচ,पाँच,पाँच,lima,پانچ
short,قصير,খাটো,कम लंबा,छोटो,maikli,کم لمبا
long,طويل,লম্বা,लंबा,लामो,mahaba,لمبا
small,صغير,ছোট,छोटा,सानो,maliit,چھوٹا
big,كبير,বড়,बड़ा,ठूलो,malaki,بڑا
behind,خلف,পিছনে,के पीछे,पछाडि,sa likod ng,کے پیچھے
in front of,أمام,সামনে,के सामने,अगाडि,sa harap ng,کے سامنے
next to,بجانب,পাশে,के बगल में,छेउमा,sa tabi ng,کے برابر میں
on,على,উপরে,के ऊपर,माथि,sa ibabaw ng,کے اوپر
under,تحت,নিচে,के नीचे,मुनि,sa ilalim ng,کے نیچے
mixer,خلاطة,মিক্সার মেশিন,मिक्सर मशीन,मिक्सर मेसिन,panghalo ng semento,مکسر مشین
truck,شاحنة,ট্রাক,ट्रक,ट्रक,trak,ٹرک
bench,طاولة عمل,কাজের টেবিল,काम की मेज़,काम गर्ने टेबल,mesang gawaan,کام کی میز
scaffold,سقالة,ভারা,मचान,खट,andamyo,مچان
cabin,كرفان,কেবিন,केबिन,क्याबिन,opisina sa site,کیبن
put,ضع,রাখুন,रखो,राख्नुहोस्,ilagay,رکھو
the,الـ,ওই,वह,त्यो,ang,وہ
