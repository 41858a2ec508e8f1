// What has happened in a round, and which of it is on the line.
import ../rules/game { Reunion }
import ../rules/maze { Cell, Slot }

// No piece of news takes longer than this to act out on the field.
pub const news_seconds = 3.0

pub type Happening =
  | opened(Slot)
  | reunited(pair: Reunion, way: List<Cell>)
  | trapped(families: List<Int>, wall: Slot)
  | out_of_tokens
  | out_of_reach

pub data News { what: Happening, at: F64 }

pub type Newsreel {
  // All of these are sounded and acted out.
  pub readonly items: List<News>,
  // The last of them that was put into words.
  pub readonly bulletin: News?,
}

pub fn Newsreel.new() -> Newsreel { Newsreel { items: [], bulletin: none } }

pub fn Newsreel.report(edit self, take news: News) {
  @bulletin = news
  @items.push(news)
}

// What a press reports gets no words if they would hide the news of a trapping.
pub fn Newsreel.report_press(edit self, take news: News, on_show: Happening?) {
  if on_show is some(:trapped(_, _)) { @items.push(news) } else { @report(news) }
}

// It's quiet while no family is being warned of.
pub fn Newsreel.on_show(self, now: F64, is_quiet: Bool) -> Happening? {
  news = try @bulletin
  if now - news.at < shelf_life(news.what, is_quiet) { news.what } else { none }
}

// For how many seconds a piece of news is shown.
table shelf_life(what: Happening, is_quiet: Bool) -> F64 {
  :out_of_reach or :opened(_) | _     => 1.5
  _                           | false => 2.0
  _                           | true  => 5.0
}

pub fn Newsreel.is_acted_out(self, now: F64) -> Bool {
  @items.all(news => now - news.at >= news_seconds)
}
