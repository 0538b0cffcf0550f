// The side panel.
import widgets/tabs
import ./quarries { Quarries }
import ./stations { Stations }

pub table Desk | title: Str {
  quarries     | "Quarries"
  stations     | "Stations"
}

var desk = Desk.quarries

pub fn open(desk: Desk) { @desk = desk }

pub view Office() {
  <aside>
    <tabs.Tabs
      id="office"
      aria-label="Office"
      items={Desk.all}
      selected={@desk}
      on.select={open(value)}
    >
      view label(item) { {item.title} }
    </tabs.Tabs>
    <tabs.Panel id="office" class="desk">
      match @desk {
        :quarries => <Quarries/>
        :stations => <Stations/>
      }
    </tabs.Panel>
  </aside>
}
