import icons { Icon }
import widgets/tabs
import widgets/toasts
import ./panels/panels_screen { PanelsScreen }
import ./seams/seams_screen { SeamsScreen }
import ./sheet/sheet_screen { SheetScreen }
import ./yard

table Screen | label: Str {
  panels     | "Panels"
  seams      | "Seams"
  sheet      | "Cutting sheet"
}

var screen = Screen.panels

view Page() {
  <div class="app">
    <header class="masthead">
      <Icon name={icons.scissors}/>
      <hgroup>
        <h1>"Net Panel Cutting"</h1>
        <p>"Count the meshes, write the cut, see every knot."</p>
      </hgroup>
      <tabs.Tabs
        id="screens"
        aria-label="Screens"
        items={Screen.all}
        selected={@screen}
        on.select={@screen = value}
      >
        view label(choice) { {choice.label} }
      </tabs.Tabs>
    </header>
    if yard.is_unreadable {
      <p class="alert warning" role="alert">
        "Your saved work couldn't be read, so this is the example net or an older copy."
      </p>
    }
    <main>
      <tabs.Panel id="screens">
        match @screen {
          :panels => <PanelsScreen/>
          :seams => <SeamsScreen/>
          :sheet => <SheetScreen/>
        }
      </tabs.Panel>
    </main>
    <toasts.ToastList/>
  </div>
}
