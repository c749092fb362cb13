// These referee a match from what's on the screen, and share none of the rules' code.
import test_tabs { BrowserTab, css, wait }
import ./dictionary
import ./page_steps {
  ball_word, end_any_break, latest_play, open_match, settle, stand_still, text_of,
}
import ./samples { at }
import ./vocabulary

with test_tabs

// All that's announced before a kick. Each of `guarded` is a defender's first and last entry.
data Shown { ball: Int, wind: Int, is_home: Bool, is_toward_z: Bool, guarded: List<(Int, Int)> }

fn read_screen(tab: BrowserTab) -> Shown {
  heading = tab.texts(css(".controls h2"))[0]
  Shown {
    ball: at(ball_word(tab)),
    wind: text_of(tab, ".wind-sign b").replace(",", "").to_int() else panic("no wind is shown"),
    is_home: heading.starts_with("Your ball"),
    is_toward_z: heading.ends_with("Z"),
    guarded: ["keeper", "back", "captain", "front"].map(role => read_band(tab, role)),
  }
}

fn read_band(tab: BrowserTab, role: Str) -> (Int, Int) {
  style = tab.attribute(css(".guarded.{role}"), "style") else panic("{role} isn't drawn")
  [_, left, width] = style.split('(').list() else panic("{style} isn't a band")
  first = left.cut('p').0.to_int() else panic("{style} has no place")
  (first, first - 1 + (width.cut(')').0.to_int() else panic("{style} has no width")))
}

fn Shown.captions(self) -> List<Text> {
  @guarded.map(((first, last)) => "{dictionary.words[first]} – {dictionary.words[last]}")
}

fn Shown.allows(self, target: Int) -> Bool {
  1 <= (target - @ball).abs() <= 1_500 and @shares_enough(dictionary.words[target])
}

fn Shown.shares_enough(self, word: Str) -> Bool {
  Set.of(dictionary.words[@ball].bytes.filter(c => word.bytes.has(c))).size >= 3
}

// What Unabridged United play for an entry.
fn Shown.longest_from(self, target: Int) -> Text {
  (entry, next) = (dictionary.words[target], dictionary.words.get(target + 1) else "~")
  words = [entry] + vocabulary.extras.filter(word => entry < word < next and @shares_enough(word))
  words.max_by(word => word.size) else panic("there's always the entry")
}

fn Shown.landing(self, target: Int) -> Int {
  if target > @ball { target + @wind } else { target - @wind }
}

// Takes turns to go for the longest kick, the edge of a defender's stretch, and a back pass.
fn Shown.pick(self, style: Int) -> Int {
  forward = if @is_toward_z { 1 } else { -1 }
  edges = @guarded.flat_map(((first, last)) => [first, last])
  targets = List.filled_by(dictionary.size, i => i).filter(target => @allows(target))
  best = targets.min_by(target => match style % 5 {
    1 => edges.map(edge => (@landing(target) - edge).abs()).min() else 0
    3 => target * forward
    else => -target * forward
  })

  best else panic("no entry is allowed")
}

test "every kick is judged by the wind and the defenders that were on the screen" {
  set_time_limit(5m)
  (code, length) =
    each(("full-pocket-2", 32), ("full-unabridged-7", 32), ("shootout-concise-4", 10))
  tab = open_match(code)
  var home_goals = 0, away_goals = 0
  for kicks in 0..length {
    end_any_break(tab)
    if tab.count(css("input[type=range]")) == 1 and kicks % 3 != 0 {
      tab.click(css(".openings li:last-child > *:first-child"))
    }

    shown = read_screen(tab)

    // A gale's view of the whole field has no room for captions.
    if shown.wind <= 900 { expect tab.texts(css(".caption .words")) == shown.captions() }
    var own_word: Int? = none
    if shown.is_home {
      pick = shown.pick(kicks)
      own_word = pick
      tab.type("Your word", dictionary.words[pick])
      expect read_screen(tab) == shown
      tab.press("enter")
    } else {
      tab.click("Let them kick")
    }

    wait(1s)
    expect read_screen(tab) == shown
    settle()

    route = latest_play(tab).route
    target = dictionary.words.count(word => word <= route.split(' ').list()[2]) - 1
    is_showing_off = not shown.is_home and code.contains("unabridged")
    played = if is_showing_off { shown.longest_from(target) } else { dictionary.words[target] }
    expect shown.allows(target) and (own_word is none or own_word == target)
    landing = shown.landing(target)
    expect route
      == "{dictionary.words[shown.ball]} → {played} +{shown.wind.with_commas()} → {dictionary.words.get(landing) else "goal"}"

    is_caught = shown.guarded.any(((first, last)) => first <= landing <= last)
    sentence = latest_play(tab).sentence
    expect is_caught == (sentence.contains(" cuts out ") or sentence.contains(" saves "))

    if dictionary.words.get(landing) is none {
      is_own_goal = (landing > 0) != shown.is_toward_z
      if shown.is_home != is_own_goal { home_goals += 1 } else { away_goals += 1 }
    } else if length == 32 and kicks < 29 and kicks != 14 {
      next = read_screen(tab)
      expect next.ball == landing and (next.is_home != shown.is_home) == is_caught
    }

    expect text_of(tab, ".score") == "{home_goals} – {away_goals}"
  }

  expect text_of(tab, ".clock") == "Full time"
}

test "in a closing gale, nothing on the screen calls a kick good unless it scores" {
  set_time_limit(5m)
  (code, kicks) = each(("shootout-pocket-1", 0), ("shootout-pocket-4", 2), ("full-pocket-2", 31))
  tab = open_match(code, is_muted: true)
  stand_still(tab, kicks)
  shown = read_screen(tab)
  expect tab.count(css(".lanes > g")) == 1 and tab.count(css(".lanes > .scoring")) == 1
  expect tab.count(css(".lane")) == 1 and tab.count(css(".lane.scoring")) == 1

  // These are spread over the whole range, and take in the longest kick each way.
  targets = List.filled_by(dictionary.size, i => i).filter(target => shown.allows(target))
  for n in 0..=20 {
    target = targets[n * (targets.size - 1) / 20]
    tab.type("Your word", dictionary.words[target])
    landing = shown.landing(target)
    lacking = if shown.is_toward_z { dictionary.size - landing } else { landing + 1 }
    expect tab.count(css(if lacking <= 0 { ".goal-advice" } else { ".bad-advice" })) == 1
    expect tab.count(css(".preview:not(.unsafe)")) == if lacking <= 0 { 1 } else { 0 }
    if dictionary.words.get(landing) is some(word) {
      expect text_of(tab, ".advice")
        == "Falls {lacking.with_noun("entry", "entries")} short, on “{word}”."
    }
  }
}
