// Some computers have no Ge'ez font and would show Amharic as empty boxes, and some readers don't
// know the script. For both, Amharic can be spelled in Latin letters.
import json { Json }
import storage
import ../fonts { Fonts }
import ../language/geez { romanize }

type Script = geez | latin
Script is Json

var usual = if Fonts.can_draw_geez() { Script.geez } else { Script.latin }

live chosen = storage.slot("script", @usual, area: :device)

// Gives any text, which may have Amharic in it, in the chosen script.
pub fn spelled(text: Str) -> Text {
  if @chosen.value == :latin { romanize(text) } else { text }
}

pub view Amharic(text: Str) {
  <span class="ethiopian" lang={if @chosen.value == :latin { "am-Latn" } else { "am" }}>
    {spelled(text)}
  </span>
}

pub view ScriptPicker() {
  <select aria-label="Script for Amharic" value={@chosen.value} on.change={@chosen.set(value)}>
    <option value="geez">"Amharic in Ge'ez script"</option>
    <option value="latin">"Amharic in Latin letters"</option>
  </select>
}
