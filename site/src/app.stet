import icons { Icon }
import ./panels/panel_form { PanelForm }
import ./panels/preview { Preview }
import ./panels/taper_finder { TaperFinder }
import ./yard

view Page() {
  <div class="app">
    <header class="masthead">
      <Icon name={icons.scissors}/>
      <hgroup>
        <h1>"Net Panel Cutting"</h1>
        <p>"Count the meshes, write the cut, see every knot."</p>
      </hgroup>
    </header>
    <main class="bench">
      <div class="controls">
        <section class="card stack"><PanelForm entry={yard.entry}/></section>
        <TaperFinder entry={yard.entry}/>
      </div>
      <Preview entry={yard.entry}/>
    </main>
  </div>
}
