// What holds on every screen. Each screen's own tests are beside its part of the view.
import ./browser { Browser, down, end, escape }
import ./helpers { sketch_csv }

test "/ starts a new search, and q quits" {
  var browser = Browser.new()
  browser.press("tica\r/hermit\r")
  expect browser.shows("Mihailo Tomić of Vrbak, whose parents aren't recorded")
  browser.press("q")
  expect browser.session.has_quit()
}

test "after a new pin, going back shows no labels from the old one" {
  var browser = Browser.new()
  browser.press("anka\rpp")
  expect browser.shows("relatives of Marko Ilić")
  browser.press(escape)
  expect browser.selection() == "self Ana Ilić “Anka” 1979 daughter"
  browser.press("r")
  expect browser.shows("relatives of Marko Ilić")
}

test "the help fits 80 columns on every screen" {
  var browser = Browser.new()
  for keys in ["anka", "\r", "p", "b", "\t", "\t", "\r", "/"] {
    browser.press(keys)
    expect browser.shows("q quit")
  }
}

test "no keys or clicks cause a panic, or leave an earlier pin's relatives" (choices: List<u8>) {
  var browser = Browser.new()
  browser.press("anka\r")
  for choice in choices.first_items(40) {
    events = browser.session.active_events()
    browser.session.send_event(events[choice % events.size])
    browser.draw()
    if browser.app.screen is :relatives(list) {
      expect list.pin.person() == browser.app.pin?.person()
    }
  }
}

test "every screen can be drawn at any size" {
  var browser = Browser.new(size: (each(0, 1, 7, 40, 200), each(0, 1, 5, 60)))
  for keys in ["anka", "\r", "p", "v", "{down}\r", "\t", "{end}\t{end}"] { browser.press(keys) }
  expect browser.app.screen is :ways(_)
}

test "a register can't send commands to the terminal" {
  var browser = Browser.new(sketch_csv("mum\x1b[2J,f\nkid\x07,,,mum\x1b[2J"))
  for keys in ["kid", "\r", "p", "\t"] {
    browser.press(keys)
    expect browser.shows("kid?") and not browser.frame.text().contains("\x1b")
  }
}
