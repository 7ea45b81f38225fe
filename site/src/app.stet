import icons { Icon }
import widgets/toasts
import ./panels/panels_screen { PanelsScreen }
import ./yard

view Page() {
  <div class="app">
    <header class="masthead">
      <Icon name={icons.scissors}/>
      <hgroup>
        <h1>"Net Panel Cutting"</h1>
        <p>"Count the meshes, write the cut, see every knot."</p>
      </hgroup>
    </header>
    if yard.is_unreadable {
      <p class="alert warning" role="alert">
        "Your saved work couldn't be read, so this is the example net."
      </p>
    }
    <main><PanelsScreen/></main>
    <toasts.ToastList/>
  </div>
}
