import widgets/toasts
import ./fonts { BrowserFonts, Fonts }
import ./language/names
import ./state
import ./views/requests { Requests }
import ./views/script { ScriptPicker }

with Fonts = BrowserFonts {}

view Page() {
  <div class="app">
    <header class="masthead">
      <hgroup>
        <h1>"Two Calendar Booking Converter"</h1>
        <p>"For a campus where two o'clock can mean eight."</p>
      </hgroup>
      <p class="today">
        <small>"Today"</small>
        <span class="ethiopian">{names.ethiopian_date(state.today).english}</span>
        <span class="gregorian">{names.full_date(state.today).english}</span>
      </p>
      <ScriptPicker/>
    </header>
    <main><Requests/></main>
    <toasts.ToastList/>
  </div>
}
