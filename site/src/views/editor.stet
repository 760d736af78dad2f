import widgets/tabs
import ../workbench
import ./animals_panel { AnimalsPanel }
import ./fence_panel { FencePanel }
import ./ground_panel { GroundPanel }

table Topic | label: Str {
  fence     | "Fence"
  ground    | "Ground"
  animals   | "Animals"
}

pub view Editor() {
  var topic = Topic.fence

  <tabs.Tabs
    id="topics"
    aria-label="What to change"
    items={Topic.all}
    selected={@topic}
    on.select={@topic = value}
  >
    view label(choice) { {choice.label} }
  </tabs.Tabs>
  <tabs.Panel id="topics">
    match @topic {
      :fence => <FencePanel/>
      :ground => <GroundPanel key={workbench.shown}/>
      :animals => <AnimalsPanel/>
    }
  </tabs.Panel>
}
