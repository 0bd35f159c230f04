// The Static Cat: rub up a charge, cling to the balloons, and reach the top of the wardrobe.
import widgets/dialog
import widgets/toasts
import widgets/tooltips
import ./advice { Advice, Help }
import ./commands { Toolbar }
import ./editing
import ./editor { Editor }
import ./gauges { Gauges }
import ./here
import ./keys { key_down, key_up }
import ./room_buttons { RoomButtons }
import ./room_picker { RoomPicker }
import ./sharing { ShareDialog }
import ./stage { Stage }
import ./touch_pad { TouchPad }
import ./words { clock_text }

view Page() {
  <main
    class="dark"
    class.editing={editing.room is not none}
    on.keydown={key_down(event)}
    on.keyup={key_up(event)}
  >
    if editing.room is some(room) { <Editor room={room}/> } else { <Playing/> }
    if commands.panel == :rooms { <RoomPicker on.close={commands.close_panel()}/> }
    if commands.panel == :help { <Help on.close={commands.close_panel()}/> }
    <ShareDialog/>
    <dialog.ConfirmDialog/>
    <toasts.ToastList/>
    <tooltips.Tooltips/>
  </main>
}

view Playing() {
  <header class="masthead" class.custom={here.place is not :house(_)}>
    <h1>"The " <em>"Static"</em> " Cat"</h1>
    <div class="names">
      <p id="room">
        if here.place is :house(level) { "{level.number()}. " }
        {here.title}
      </p>
      if here.time_to_beat is some(ticks) { <p id="to-beat">"Time to beat {clock_text(ticks)}"</p> }
    </div>
    <div class="room-buttons"><RoomButtons/></div>
    <Toolbar/>
  </header>
  <Gauges/>
  <Stage/>
  <Advice/>
  <TouchPad/>
}
