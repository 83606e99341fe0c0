import ./bench { Bench }
import ./brass_plaque { BrassPlaque }
import ./calendar { Calendar }
import ./diagram { Diagram }
import ./gadget_rack { GadgetRack }
import ./part_tabs { PartTabs }
import ./scene { Scene }
import ./speech { Speech }
import ./top_bar { TopBar }
import ./wager_list { WagerList }

pub view WorkshopScreen() {
  <TopBar/>
  <main class="workshop">
    <Scene/>
    <Speech/>
    <section id="sources" class="sources" aria-label="Where each idea comes from">
      <PartTabs/>
      <Diagram/>
    </section>
    <Bench/>
    <WagerList/>
    <Calendar/>
    <GadgetRack/>
    <BrassPlaque/>
  </main>
}
