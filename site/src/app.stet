import site
import widgets/tabs
import widgets/toasts
import ./board { Board }
import ./forms { DinerForm, TippingForm, TopForm }
import ./results { LengthTabs, TippingWarning }
import ./studio
import ./support_form { SupportsForm }
import ./toolbar { Toolbar }
import ./wording

const config = site.Config { base: "./" }

view Page() {
  <div class="planner">
    <header class="masthead">
      <h1>"Table Legs " <em>"and"</em> " Knees"</h1>
      <Toolbar/>
    </header>
    <main>
      <div class="summary" role="status">
        <h2>{wording.seats_headline(studio.outcomes)}</h2>
        <TippingWarning/>
      </div>
      <LengthTabs/>
      <tabs.Panel id="lengths" class="length-panel"><Board/></tabs.Panel>
    </main>
    <aside aria-label="The design">
      <TopForm/>
      <SupportsForm/>
      <DinerForm/>
      <TippingForm/>
    </aside>
    <toasts.ToastList/>
  </div>
}
