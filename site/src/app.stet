import site
import widgets/tabs
import ./board { Board }
import ./results { LengthTabs, TippingWarning }
import ./studio
import ./wording

const config = site.Config { base: "./" }

view Page() {
  <div class="planner">
    <header class="masthead">
      <h1>"Table Legs " <em>"and"</em> " Knees"</h1>
    </header>
    <main>
      <div class="summary" role="status">
        <h2>{wording.seats_headline(studio.outcomes)}</h2>
        <TippingWarning/>
      </div>
      <LengthTabs/>
      <tabs.Panel id="lengths" class="length-panel"><Board/></tabs.Panel>
    </main>
  </div>
}
