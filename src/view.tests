// A Session runs the view with no terminal.
import extra/tui { Frame }

type Learner { app: App, session: ui.Session, frame: Frame }

fn Learner.new(take app: App = App.new(), size: (Int, Int) = (80, 24)) -> Learner {
  var learner = Learner { app, session: ui.Session.new(size), frame: Frame.new(size) }
  learner.render()
  learner
}

fn Learner.render(edit self) {
  edit app = @app
  @frame = @session.render((edit provider) => with ui.View = edit provider { show(edit app) })
}

fn Learner.press(edit self, keys: Str) {
  @session.send_keys(keys)
  @render()
}

fn Learner.sees(self, text: Str) -> Bool { @frame.text().contains(text) }

// Waits for the lamp to finish, and returns how long each flash was on the screen.
fn Learner.watch(edit self) -> List<Duration> {
  var flashes = List<Duration>()
  while @session.next_timeout() is some(wait) {
    if @sees("████") { flashes.push(wait) }
    @session.advance(wait)
    @render()
  }

  flashes
}

test "the first screen shows the first letters, and nothing flashes until it's asked to" {
  var learner = Learner.new()
  expect learner.sees("E •        T –        A • –") and learner.sees("quit")
  expect learner.watch().is_empty()
}

test "a letter's key blinks it, even on a small terminal" {
  var learner = Learner.new(size: each((80, 24), (30, 9)))
  learner.press("a")
  expect learner.watch() == [250ms, 750ms]
  expect learner.sees("A  • –") and not learner.sees("█")
}

test "a letter that hasn't been introduced isn't blinked" {
  var learner = Learner.new()
  learner.press("q")
  expect learner.watch().is_empty()
}

test "a late timer doesn't delay the flashes after it" {
  var learner = Learner.new()
  learner.press("a")
  learner.session.advance(1030ms)
  learner.render()
  expect learner.watch() == [220ms, 750ms]
}
