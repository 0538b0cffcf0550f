// The side panel.
import widgets/tabs
import ../session
import ./quarries { Quarries }
import ./stalls { Stalls }
import ./stations { Stations }

pub table Desk | title: Str {
  quarries     | "Quarries"
  stations     | "Stations"
  market       | "Market"
}

pub var desk = Desk.quarries

pub fn open(desk: Desk) { @desk = desk }

pub view Office() {
  live in_stock = session.game.shop.stock.size

  <aside>
    <tabs.Tabs
      id="office"
      aria-label="Office"
      items={Desk.all}
      selected={@desk}
      on.select={open(value)}
    >
      view label(item) {
        {item.title}
        if item == :market and @in_stock > 0 {
          <span class="count" aria-hidden="true">"{@in_stock}"</span>
        }
      }
    </tabs.Tabs>
    <tabs.Panel id="office" class="desk">
      match @desk {
        :quarries => <Quarries/>
        :stations => <Stations/>
        :market => <Stalls/>
      }
    </tabs.Panel>
  </aside>
}
