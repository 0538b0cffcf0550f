// The side panel.
import widgets/tabs
import ../state/session
import ./market { Market }
import ./quarries { Quarries }
import ./sight
import ./stations { Stations }

pub table Desk | title: Str {
  quarries     | "Quarries"
  stations     | "Stations"
  market       | "Market"
}

pub var desk = Desk.quarries

pub fn open(desk: Desk) {
  @desk = desk
  sight.bring(:desk)
}

pub view Office() {
  live in_stock = session.game.shop.stock.size

  <aside>
    <tabs.Tabs
      id="office"
      aria-label="Office"
      items={Desk.all}
      selected={@desk}
      on.select={open(value)}
      data-sight={sight.mark(:tabs)}
    >
      view label(item) {
        {item.title}
        if item == :market and @in_stock > 0 {
          <span class="count" aria-hidden="true">"{@in_stock}"</span>
        }
      }
    </tabs.Tabs>
    <tabs.Panel id="office" class="desk" data-sight={sight.mark(:desk)}>
      match @desk {
        :quarries => <Quarries/>
        :stations => <Stations/>
        :market => <Market/>
      }
    </tabs.Panel>
  </aside>
}
