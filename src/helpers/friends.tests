// Helpers for scenes in which several friends meet at a pond. Those that return an ExportCall leave
// it to the scene to choose who sends it, and when.
import calls { Edit, ExportCall, Seen }
import test_tabs { BrowserTab, open_blank_tab }
import server/scenarios { TestClient }
import ../../share/instruction { Instruction }
import ../../share/lilies { Lily, first_arrangement }
import ../../share/round_view { RoundView }
import ../account { UserName, joined }
import ../hosting
import ../invitations
import ../pond { PondName }
import ../ponds { PondView }
import ../rounds
import ../turns

// `people` are in the order that they joined, so the first is the host.
pub data Friends { pond_id: Text, names: List<Text>, people: List<TestClient> }

pub fn gather(names: List<Text>, pond_name: PondName = "Mill Pond") -> Friends {
  people = names.map(name => joined(name))
  pond_id = people[0].send(Server.ponds.create(pond_name))
  friends = Friends { pond_id, names, people }
  for guest in friends.people[1..] { friends.admit(guest) }
  friends
}

// Friends whose first round has just begun.
pub fn playing(names: List<Text>) -> Friends {
  friends = gather(names)
  _ = friends.start()
  friends
}

pub fn Friends.host(self) -> TestClient { @people[0] }

pub fn Friends.named(self, name: Str) -> TestClient {
  @people[@names.find_where(other => other == name) else panic("{name} isn't one of the friends")]
}

// The pond as the host sees it.
pub fn Friends.pond(self) -> PondView { @host().send(Server.ponds.one(@pond_id)) }

pub fn Friends.code(self) -> Text { @pond().invitation_code }
pub fn Friends.address(self) -> Text { "/ponds/{@pond_id}" }

pub fn Friends.id_of(self, name: Str) -> Text {
  @pond().people.first_where(person => person.name == name)?.id else panic("{name} isn't there")
}

// ## Coming and going

// The call that joins the pond by its link, which the host has to be there to give.
pub fn Friends.accepting(self) -> ExportCall<Text> { Server.invitations.accept(@code()) }

// Has someone join by the link.
pub fn Friends.admit(self, person: TestClient) { _ = person.send(@accepting()) }

pub fn Friends.leave(self, name: Str) { @named(name).send(Server.invitations.leave(@pond_id)) }
pub fn Friends.rejoin(self, name: Str) { @admit(@named(name)) }

pub fn Friends.removing(self, name: Str) -> ExportCall<()> {
  Server.invitations.remove(@pond_id, @id_of(name))
}

pub fn Friends.remove(self, name: Str) { @host().send(@removing(name)) }

// ## Names

pub fn renaming(person: TestClient, name: UserName) -> ExportCall<UserName> {
  Server.account.rename(Edit.of(person.send(Server.account.my_name()), name))
}

pub fn rename(person: TestClient, name: UserName) { _ = person.send(renaming(person, name)) }

// The same friends, with names that wouldn't do in an email address.
pub fn Friends.renamed(self, names: List<Text>) -> Friends {
  for i, person in @people {
    rename(person, UserName.of(names[i]) else panic("it's a fair name"))
  }

  Friends { ..self, names }
}

// ## Playing

// A call that floats a lily where it first floats. `two_worlds` can't make one up by itself.
pub fn Friends.floating(self) -> ExportCall<()> {
  Server.hosting.float_lily(@pond_id, :gold, first_arrangement.gold.square)
}

// Starts a round, and returns its number.
pub fn Friends.start(self) -> Int { @host().send(Server.rounds.start(@pond_id)) }

// The latest round, as the host or a friend sees it.
pub fn Friends.round(self, seen_by: Str? = none) -> RoundView {
  @named(seen_by else @names[0]).send(Server.rounds.one(@pond_id, @pond().latest_round))
}

// The players' names, beginning with the one whose turn it is.
pub fn Friends.order(self) -> List<Text> { @round().players.map(player => player.name) }

pub fn Friends.next_player(self) -> TestClient { @named(@order()[0]) }

// The call that takes the current turn.
pub fn Friends.folding(self, lily: Lily, instruction: Instruction) -> ExportCall<()> {
  Server.turns.fold(Seen.of(@round().turn), lily, instruction)
}

// Has whoever is next fold a petal.
pub fn Friends.fold(self, lily: Lily, instruction: Instruction) {
  @next_player().send(@folding(lily, instruction))
}

// Has the others fold until it's this player's turn.
pub fn Friends.play_until_turn_of(self, name: Str) {
  while @order()[0] != name { @fold(:pink, :left) }
}

// The call that passes the current turn on.
pub fn Friends.passing(self) -> ExportCall<()> { Server.turns.pass_on(Seen.of(@round().turn)) }

// Opens the latest round's screen.
pub fn Friends.round_tab(self, name: Str) -> BrowserTab {
  @named(name).open_tab("{@address()}/rounds/{@pond().latest_round}")
}

// The same, on a phone of 390 by 800 with a touch screen.
pub fn Friends.phone_tab(self, name: Str) -> BrowserTab {
  @round_tab(name).close()  // This signs their browser in.
  tab = open_blank_tab(browser: name)
  tab.add_touch_screen()
  tab.resize(390, 800)
  tab.visit("{@address()}/rounds/{@pond().latest_round}")
  tab
}

pub fn Friends.scores_tab(self, name: Str) -> BrowserTab {
  @named(name).open_tab("{@address()}/scores")
}

// A whole round. From where the lilies first float, they open like this:
// - Pink, on B3 facing east, skips a skip, glides to D3, drifts to E3, turns left and drifts to E2.
// - Gold, on F2 facing south, backs to F1 and into the bank, glides to F3, skips a turn, and drifts
//   to F4.
// - White, on E6 facing north, turns left, glides to C6, drifts to B6, turns twice, and has a skip
//   with nothing to skip.
pub const sample_folds: List<(Lily, Instruction)> = [
  (:pink, :drift), (:gold, :drift), (:white, :skip),
  (:pink, :left), (:gold, :around), (:white, :right),
  (:pink, :drift), (:gold, :skip), (:white, :around),
  (:pink, :glide), (:gold, :glide), (:white, :drift),
  (:pink, :skip), (:gold, :back), (:white, :glide),
  (:pink, :skip), (:gold, :back), (:white, :left),
]

// Spots for `load_dice`. The sample's lilies land five steps from the first, right on the second,
// and two steps from the third.
pub const sample_spots: List<Text> = ["A1", "B6", "D1"]

pub fn Friends.finish(self) {
  for (lily, instruction) in sample_folds { @fold(lily, instruction) }
}

// The steps from a player's spot to the nearest of E2, F4 and B6, where the sample's lilies land.
pub fn Friends.steps_from_sample(self, name: Str) -> Int {
  spot = @round(seen_by: name).you()?.spot else panic("{name} isn't playing")
  landings = [(4, 1), (5, 3), (1, 5)]
  landings.map(((x, y)) => (spot.column - x).abs() + (spot.row - y).abs()).min() else never
}
