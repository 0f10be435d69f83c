// The field in which a worker's language is chosen.
import ../crew

// Someone who reads no English has to be able to find their language.
table own_name(language: Str) -> Str? {
  "Arabic"  => "العربية"
  "Bengali" => "বাংলা"
  "Hindi"   => "हिन्दी"
  "Nepali"  => "नेपाली"
  "Urdu"    => "اردو"
  else      => none
}

pub view LanguageSelect(language: Str, on.choose: Text, ...select) {
  <select
    value={if crew.hints.languages().has(language) { language } else { "" }}
    on.change={on.choose(value)}
    ...
  >
    <option value="">"Pictures only"</option>
    for name in crew.hints.languages() {
      <option value={name}>
        {if own_name(name) is some(own) { "{name} · {own}" } else { name }}
      </option>
    }
  </select>
}
