import widgets/shortcuts
import widgets/tabs
import widgets/toasts
import widgets/tooltips
import ./commands
import ./importing
import ./rules/stage { Stage }
import ./viewing
import ./views/corrections_list { CorrectionList }
import ./views/findings_list { Findings }
import ./views/import_dialog { ImportDialog }
import ./views/map { MapArea }
import ./views/results { OpeningTable, RoomTable }
import ./views/stage_panel { StagePanel }
import ./views/toolbar { Toolbar }
import ./views/top_bar { TopBar }
import ./workspace

view Page() {
  var keys = shortcuts.Listener()

  <div
    class="app"
    on.keydown={if @keys.press(event, commands.all) is some(chosen) { commands.run(chosen) }}
    on.paste={importing.hear_paste(event)}
    on.drop={for file in event.files { importing.open_file(file) }}
  >
    <TopBar/>
    <StageTabs/>
    <main>
      <StagePanel/>
      <section id="bench" class="bench" aria-label="Workbench"><Toolbar/><MapArea/></section>
      <aside class="side" aria-label="Results">
        <Findings/><RoomTable/><OpeningTable/><CorrectionList/>
      </aside>
    </main>
    if importing.is_open { <ImportDialog/> }
    <toasts.ToastList/>
    <tooltips.Tooltips/>
  </div>
}

view StageTabs() {
  <tabs.Tabs
    id="stages"
    class="stages"
    aria-label="Stages"
    items={Stage.all}
    selected={viewing.stage}
    on.select={viewing.show(value)}
  >
    view label(stage) {
      <span class="stage-number" aria-hidden="true">"{Int(stage) + 1}"</span>
      <strong>{stage.title}</strong>
      <small>{stage.summary(workspace.plan)}</small>
    }
  </tabs.Tabs>
}
