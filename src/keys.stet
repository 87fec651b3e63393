// What each key does on the map.
import extra/tui { Event, Key }
import ./app { App, Command }

// How many pixels the cursor moves with Shift.
const stride = 10

pub fn command_for(event: Event) -> Command? {
  :key(key, mods) = event else return none
  match mods {
    :plain => plain_command(key)
    :shift if key is :tab => :cycle(-1)
    :shift if plain_command(key) is some(:step(right, up)) => :step(right * stride, up * stride)
    else => none
  }
}

table plain_command(key: Key) -> Command? {
  :left or :char('h')      => :step(-1, 0)
  :right or :char('l')     => :step(1, 0)
  :up or :char('k')        => :step(0, 1)
  :down or :char('j')      => :step(0, -1)
  :char('H')               => :step(-stride, 0)
  :char('L')               => :step(stride, 0)
  :char('K')               => :step(0, stride)
  :char('J')               => :step(0, -stride)
  :char('+') or :char('=') => :zoom_in
  :char('-')               => :zoom_out
  :char('f')               => :fit
  :char('g')               => :ask_destination
  :char('x')               => :draw(:section)
  :char('X')               => :hide_section
  :char('e')               => :change_numbers
  :char('m')               => :reshape
  :char(']')               => :deepen(0.1)
  :char('[')               => :deepen(-0.1)
  :char('>')               => :flatten(0.5)
  :char('<')               => :flatten(-0.5)
  :char('t')               => :ask_setting(:land_height)
  :char('i')               => :ask_setting(:least_thickness)
  :char('d') or :delete    => :delete
  :char('u')               => :undo
  :char('U')               => :redo
  :char('c')               => :draw(:channel)
  :char('b')               => :draw(:berth)
  :char('p')               => :draw(:quay)
  :char(' ')               => :add_point
  :backspace               => :remove_point
  :enter                   => :confirm
  :tab                     => :cycle(1)
  :char('r')               => :open_report
  :char('?')               => :open_help
  :escape                  => :cancel
  else                     => none
}

pub const help = """
  Arrows, h j k l  Move the cursor. With Shift, ten steps
  g                Go to exact coordinates, even while drawing
  + -  f           Zoom in and out, and fit the survey
  c                Draw a channel's center line, from the cursor
  b                Draw a berth's outline. Two corners make a rectangle
  p                Draw a quay's face, to protect a strip along it
  x  X             Draw a cross section's line, and hide the section
  Tab, Shift-Tab   Select the next or the previous cut or quay
  e, Enter         Edit its name and numbers, such as a cut's overdredge
  m                Move, add or remove its points
  [ ]  < >         Make it 0.1 m shallower or deeper, steeper or flatter
  d  u  U          Delete it, undo and redo
  t                Set the land height, for unsurveyed ground
  i                Set the least thickness of mud that's worth digging
  r  q             Show the report, and quit
  """

pub const page_hints = "↑ ↓ scroll  Esc back"

pub fn hints(app: App) -> Str {
  if app.destination is not none { return "Enter go  Esc cancel" }
  match app.mode {
    :browsing => "c channel  b berth  p quay  x section  Tab select  r report  ? help  q quit"
    :sketching(_) =>
      "Space add point  Bksp remove  Tab next point  g go to  Enter finish  Esc cancel"
    :filling(_) => "Type to replace a value  Tab next field  Enter accept  Esc cancel"
    :typing(_, _) => "Enter accept  Esc cancel"
    :report | :help => page_hints
  }
}
