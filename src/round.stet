// A round of the game.
import server/store
import ../share/grid { Square }
import ../share/instruction { Instruction }
import ../share/lilies { Arrangement, Lily, petals_each }
import ../share/pace { Pace }
import ../share/round_view { PetalPlace, Stage, Turn }
import ../share/seats
import ./rules

// These two are the round's secrets, and are saved apart from it, in private rows.
pub data Spot { square: Square }
pub data Petal { instruction: Instruction }

// That someone folded a petal around a lily, but not what they wrote on it.
pub data Fold { lily: Lily, author_id: Text }

// Everyone at the pond may know all of this.
pub data Round {
  arrangement: Arrangement,
  pace: Pace,

  // Those who are playing, in the order of their turns. It's the turn of the first.
  player_ids: List<Text>,

  // The oldest is first. A petal is known by its position here.
  folds: List<Fold> = [],

  // This counts from 1.
  turn: Int = 1,
  turn_began: Moment,

  // In a match's later round, those who may still be on a break, since their first turn hasn't
  // ended.
  returning_ids: List<Text> = [],
}

pub data RoundIndexes { frog_turn: store.Due }

pub RoundIndexes is store.Indexes<(Text, Int), Round> {
  fn add_keys(edit self, _key: (Text, Int), round: Round) {
    // The frog waits a little, so that everyone can read the petal that it may cover.
    if round.whose_turn() == seats.frog_id { @frog_turn.add(round.turn_began + 3s) }
  }
}

pub fn Round.petal_count(self, lily: Lily) -> Int { @folds.count(fold => fold.lily == lily) }

pub fn Round.is_full(self, lily: Lily) -> Bool { @petal_count(lily) >= petals_each }

pub fn Round.stage(self) -> Stage {
  claim (result is :opened) == every lily: Lily { @folds.count(fold => fold.lily == lily) >= 6 }

  if @is_full(:pink) and @is_full(:gold) and @is_full(:white) { return :opened }
  if @player_ids.size < seats.fewest { :called_off } else { :folding }
}

// Returns none once the round is over.
pub fn Round.whose_turn(self) -> Text? {
  if @stage() is :folding { @player_ids.first() } else { none }
}

pub fn Round.current_turn(self, pond_id: Text, round_number: Int) -> Turn {
  Turn { pond_id, round_number, number: @turn }
}

// How long the current turn lasts.
pub fn Round.time_limit(self) -> Duration {
  claim if @pace is :leisurely { result == 24h }
  claim if @pace is :brisk and @player_ids.first() is some(id) {
    result == if @returning_ids.has(id) { 10m } else { 2m }
  }

  is_returning = @player_ids.first() is some(id) and @returning_ids.has(id)
  if is_returning { @pace.time_after_break } else { @pace.usual_time }
}

pub fn Round.deadline(self) -> Moment { @turn_began + @time_limit() }

// The player who is keeping the others waiting, if there is one.
pub fn Round.late_player(self, now: Moment) -> Text? {
  if now >= @deadline() { @whose_turn() } else { none }
}

// The positions of a lily's petals, from the inside out.
pub fn Round.positions_on(self, lily: Lily) -> List<Int> {
  claim every position in result {
    0 <= position < @folds.size and @folds[position].lily == lily
  }

  claim every position, fold in @folds {
    if fold.lily == lily { result.has(position) }
  }

  claim every i in 0..result.size {
    every j in 0..i { result[j] < result[i] }
  }

  claim result.size == @folds.count(fold => fold.lily == lily)

  List.filled_by(@folds.size, i => i).filter(position => @folds[position].lily == lily)
}

pub fn Round.is_outermost(self, position: Int) -> Bool {
  claim result
    == (0 <= position < @folds.size
      and every later in position + 1..@folds.size { @folds[later].lily != @folds[position].lily })

  fold = @folds.get(position) else return false
  @folds[position + 1..].all(later => later.lily != fold.lily)
}

// The outermost petal is the last of its lily's, and no other.
pub proof fn last_is_outermost(round: Round, lily: Lily) {
  claim every layer, position in round.positions_on(lily) {
    round.is_outermost(position) == (layer == round.positions_on(lily).size - 1)
  }
}

// The petals that were folded since this player's latest, oldest first. Someone who is only
// watching has them all, even if they folded before they left.
pub fn Round.new_petals(self, viewer_id: Text) -> List<PetalPlace> {
  claim @are_new_petals(result, viewer_id)

  if @stage() is not :folding { return [] }
  latest = @folds.find_last_where(fold => fold.author_id == viewer_id)
  first = if @player_ids.has(viewer_id) and latest is some(position) { position + 1 } else { 0 }
  List.filled_by(@folds.size - first, i => @place_of(first + i))
}

// They're the round's last folds, once each and in order. A fold is among them just if it's still
// being played, and the viewer is watching or hasn't folded from then on.
pub spec fn Round.are_new_petals(self, places: [PetalPlace], viewer_id: Text) -> Bool {
  first = @folds.size - places.size
  first >= 0
    and (every i, place in places {
      place.lily == @folds[first + i].lily
        and @positions_on(place.lily).get(place.layer) == first + i
    })
    and every position in 0..@folds.size {
      (position >= first)
        == (@stage() is :folding
          and (not @player_ids.has(viewer_id)
            or every later in position..@folds.size { @folds[later].author_id != viewer_id }))
    }
}

fn Round.place_of(self, position: Int) -> PetalPlace {
  lily = @folds[position].lily
  layer = @positions_on(lily).find(position) else panic("a petal is on its own lily")
  PetalPlace { lily, layer }
}

// ## How a round moves on

// The round once the player whose turn it is has folded a petal around `lily`.
pub fn Round.with_fold(self, lily: Lily, now: Moment) -> Round {
  require not @player_ids.is_empty()

  Round { ..@with_next_turn(now), folds: @folds + [Fold { lily, author_id: @player_ids[0] }] }
}

pub fn Round.with_next_turn(self, now: Moment) -> Round {
  require not @player_ids.is_empty()

  Round {
    ..self,
    player_ids: @player_ids[1..] + [@player_ids[0]],
    turn: @turn + 1,
    turn_began: now,
    returning_ids: @returning_ids.filter(id => id != @player_ids[0]),
  }
}

// If it was their turn, the next player's begins.
pub fn Round.without_player(self, id: Str, now: Moment) -> Round {
  claim result.player_ids == @player_ids.filter(other => other != id)
  claim if @player_ids.size >= 2 and rules.round_has_players(self) {
    rules.round_has_players(result)
  }

  prove if not @player_ids.is_empty() { @player_ids == [@player_ids[0]] + @player_ids[1..] }
  var round = if @player_ids.first() == id { @with_next_turn(now) } else { copy self }
  round.player_ids.retain(other => other != id)
  round
}
