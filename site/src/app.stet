import widgets/dialog
import widgets/tabs
import widgets/toasts
import ./fonts { BrowserFonts, Fonts }
import ./language/names
import ./state
import ./views/date_converter { DateConverter }
import ./views/door { Door }
import ./views/hour_converter { HourConverter }
import ./views/requests { Requests }
import ./views/script { Amharic, ScriptPicker }
import ./views/sessions { Sessions }
import ./views/unread_book { UnreadBook }

with Fonts = BrowserFonts {}

table Screen | label: Str {
  requests   | "Requests"
  sessions   | "Sessions"
  door       | "Door"
  convert    | "Convert"
}

var screen = Screen.requests

view Page() {
  <div class="app">
    <Masthead/>
    <UnreadBook/>
    <div class="screens no-print">
      <tabs.Tabs
        id="screens"
        aria-label="Screens"
        items={Screen.all}
        selected={@screen}
        on.select={@screen = value}
      >
        view label(screen) { <ScreenLabel screen={screen}/> }
      </tabs.Tabs>
    </div>
    <main>
      <tabs.Panel id="screens">
        match @screen {
          :requests => <Requests/>
          :sessions => <Sessions/>
          :door => <Door/>
          :convert => <div class="converters"><DateConverter/><HourConverter/></div>
        }
      </tabs.Panel>
    </main>
    <toasts.ToastList/>
    <dialog.ConfirmDialog/>
  </div>
}

view Masthead() {
  today = names.full_date(state.today)

  <header class="masthead no-print">
    <hgroup>
      <h1>"Two Calendar Booking Converter"</h1>
      <p>"For a campus where two o'clock can mean eight."</p>
    </hgroup>
    <div class="corner">
      <p class="today">
        <Amharic text={today.amharic}/><span class="gregorian">{today.english}</span>
      </p>
      <ScriptPicker/>
    </div>
  </header>
}

view ScreenLabel(screen: Screen) {
  clashes = state.clashes_by_pair.size

  <span>
    <span class="screen-name">{screen.label}</span>
    if screen == :door { <span class="wide-only">" schedule"</span> }
  </span>
  if screen == :requests and state.unsettled.size > 0 {
    <span class="badge warning">
      "{state.unsettled.size}"<span class="wide-only">" to settle"</span>
    </span>
  } else if screen == :sessions and clashes > 0 {
    <span class="badge danger">
      "{clashes}"
      <span class="wide-only">
        if clashes == 1 { " clash" } else { " clashes" }
      </span>
    </span>
  }
}
