// The tabs from which a morning's tasks are chosen.
import icons { Icon }
import widgets/tabs
import ../desk { Tab }
import ./daybook { Daybook }
import ./hearing { Hearing }
import ./measuring { Measuring }
import ./settling { Settling }
import ./staking { Staking }

pub view Workbench() {
  <section class="workbench" aria-label="This morning's work">
    <tabs.Tabs
      id="work"
      aria-label="Kinds of work"
      items={Tab.all}
      selected={desk.tab}
      on.select={desk.turn_to(value)}
    >
      view label(tab) { <TabIcon tab={tab}/> {tab.title} }
    </tabs.Tabs>
    <tabs.Panel id="work" class="panel">
      match desk.tab {
        :hear => <Hearing/>
        :measure => <Measuring/>
        :stake => <Staking/>
        :quarrels => <Settling/>
        :daybook => <Daybook/>
      }
    </tabs.Panel>
  </section>
}

view TabIcon(tab: Tab) {
  match tab {
    :hear => <Icon name={icons.ear}/>
    :measure => <Icon name={icons.ruler}/>
    :stake => <Icon name={icons.gavel}/>
    :quarrels => <Icon name={icons.scale}/>
    :daybook => <Icon name={icons.scroll_text}/>
  }
}
