import icons { Icon }
import widgets/tabs
import ./rules/stage { Stage }
import ./viewing
import ./views/map { MapArea }
import ./views/stage_panel { StagePanel }
import ./workspace

view Page() {
  <div class="app">
    <header class="top">
      <h1><Icon name={icons.scan_line}/>"Robot Grid to Rooms"</h1>
    </header>
    <StageTabs/>
    <main>
      <StagePanel/>
      <section class="bench" aria-label="Workbench"><MapArea/></section>
      <aside class="side" aria-label="Results"></aside>
    </main>
  </div>
}

view StageTabs() {
  <tabs.Tabs
    id="stages"
    class="stages"
    aria-label="Stages"
    items={Stage.all}
    selected={viewing.stage}
    on.select={viewing.show(value)}
  >
    view label(stage) {
      <span class="stage-number" aria-hidden="true">"{Int(stage) + 1}"</span>
      <strong>{stage.title}</strong>
      <small>{stage.summary(workspace.plan)}</small>
    }
  </tabs.Tabs>
}
