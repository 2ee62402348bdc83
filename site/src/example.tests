// The first case, played just as README.md shows it.
import test_tabs { css, wait }
import ./player { Player, blank, challenge, joins }
import ./rules/paper { Stock }
import ./rules/reader

with test_tabs

// The evidence on the side of a ticket that's showing.
fn showing_on(player: Player, stock: Stock) -> Text {
  paper = player.mystery.papers.find_where(it => it.paper.stock == stock) else panic("there's one")
  side = player.desk.pose_of(player.desk.basket.first_scrap_of(paper)).side
  marks = player.mystery.papers[paper].paper.marks
  marks.filter(it => it.side == side and it.meaning == :booking).map(reader.text_of).join(" ")
}

test "the README's example runs from the wastebasket to the newspaper" {
  set_time_limit(3m)
  var player = Player()
  tab = copy player.tab
  expect tab.texts(css(".sheet strong")) == ["14 November", "Canon Eustace Frayne"]
  expect tab.texts(css(".terminus")) == ["Dunleigh", "Elmsfield"] and player.piece_count() == 14

  for key in List.filled(18, "h") + ["t"] { tab.press(key) }
  expect joins(tab) == "9 of 9 joins"
  player.catch_up()

  cards: List<Stock> = [:green_card, :pink_card, :buff_card, :blue_card]
  before = cards.map(stock => showing_on(player, stock))
  for scrap in [6, 8, 10, 12] { player.double_tap(player.middle_of(scrap), :mouse) }
  player.catch_up()
  expect List.filled_by(4, i => "{before[i]} / {showing_on(player, cards[i])}") == [
    "DUNLEIGH to QUENFIELD 14 NOV 34 / 153",
    "QUENFIELD to THORNBURY 14 NOV 34 / 275",
    "KINGSHOLT to ELMSFIELD 14 NOV 34 / 404",
    "319 / THORNBURY to KINGSHOLT 14 NOV 34",
  ]

  tab.click(blank("Out to Kingsholt"))
  player.click(player.time_at("319 Thornbury 6.56"))
  tab.click(blank("In from Quenfield"))
  player.double_tap(player.middle_of(0), :mouse)
  player.catch_up()
  player.click(player.time_at("275 Thornbury 7.02"))

  expect challenge(tab, "Thornbury")
    == ["“It left 6 minutes before I got in? I… should like my solicitor.”", "Impossible"]
  wait(3s)
  expect tab.texts(css(".newspaper h2")) == ["Alibi in Shreds"]
  expect tab.has_text(css(".report"), "sifted 14 scraps, with 9 hints and no failed challenges")
}
