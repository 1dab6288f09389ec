// One page of the pad, and the hand that's working on it.
import ../rules/desk { Desk }
import ../rules/press { Heights, Pressure, is_no_higher }
import ../writing/mystery { Mystery, story_of }
import ../writing/notes { Story }
import ../writing/paper
import ../writing/stories
import ./clues { Evidence }
import ./draft { Draft, Revision }
import ./hand { Hand, Pose, Tool }
import ./history { History, Snapshot }
import ./region { Region }
import ./stakes { Hitch, Origin, Stake }

// `page_number` counts the pages that have been torn off, and `stories_seen` the stories that have
// been on the pad. There's a draft for as long as the hand holds the pen. `as_new` is the paper
// before any tool had touched it. A page `is_players` if they've worked on its graphite, or if its
// dents are those of a `mystery`. If they made that themselves, `torn_sheets` are as they left
// them.
pub type Game {
  pub readonly story: Story,
  pub readonly desk: Desk,
  pub readonly evidence: List<Evidence>,
  pub readonly hand: Hand = Hand(),
  pub readonly pencil_turns: Size = 0,
  pub readonly page_number: Size = 0,
  pub readonly draft: Draft? = none,
  pub readonly mystery: Mystery? = none,
  pub readonly torn_sheets: Draft? = none,
  stories_seen: Size = 1,
  is_players: Bool = false,
  history: History = History(),
  as_new: Heights,
}
  // No word is read on a page that has had no graphite, or called damaged or crushed where nothing
  // has pressed the paper down.
  claim every note in @evidence { note.is_true_to(@as_new, @desk) }
  claim is_no_higher(@desk.heights, @as_new)
  claim every pub method { @can_follow(old self) }
  // Only a look at the page changes the card, and only a move of the hand changes the paper's
  // shape.
  claim every pub method except [examine] {
    if @is_same_page(old self) { identical(@evidence, old @evidence) }
  }
  claim every pub method except [move_hand, hold] { @is_unharmed_since(old self) }
  // The player's work stays unfinished until a look finds nothing more to read, and a mystery is
  // their work from the start.
  claim every pub method except [examine, revise, undo] {
    if old @has_unfinished_work() and @is_same_page(old self) { @has_unfinished_work() }
  }
  claim if @mystery is none { @torn_sheets is none } else { @is_players and @draft is none }
  claim every pub method {
    if @is_same_page(old self) { @has_same_dents(old self) }
  }
  // Only the player's leaving a page, revising or undoing can take anything from their sheets.
  claim every pub method except [tear_off, receive, start_afresh, revise, undo] {
    @has_kept_sheets(old self)
  }
  // "Undo" knows the page as the player's last stroke found it, and nothing else has marked it
  // since.
  claim @history.fits(@desk, @draft) and (@history.before_this is none or @hand.pose.is_down)
  claim every pub method { @has_kept_history(old self) }
  claim every pub method except [move_hand, hold, lift_hand, revise, forget_strokes, undo] {
    if @is_same_page(old self) { @history == old @history } else { @history.is_empty() }
  }
  // The picture is told of every cell that changes.
  claim every pub method except [take_changes] { @has_kept_track(old self) }

pub fn Game.new() -> Game { Game.of(stories.numbered(0), 0) }

// A tab that opens on a link has all the stories still to come.
pub fn Game.receiving(take sent: Mystery) -> Game {
  claim result.is_new_page_of(sent) and result.is_received()

  Game {
    ..Game.of(story_of(sent), mystery.grain),
    mystery: sent,
    is_players: true,
    stories_seen: 0,
  }
}

pub fn Game.of(take story: Story, grain: u16) -> Game {
  claim result.is_untouched()

  dents = paper.dents_of(story.notes)
  heights = paper.heights_of(dents, grain)
  evidence = story.notes.map(note => Evidence.of(note, dents, heights))
  Game { story, as_new: heights, desk: Desk(heights), evidence }
}

// The page below has the dents of what the player wrote, or else those of the next story. Sheets
// stay on the pad while anything on them is refused.
pub fn Game.tear_off(edit self) {
  claim if old @stands_refused() {
    identical(self, old self)
  } else {
    @page_number == old @page_number + 1 and @is_untouched() and @draft is none
  }

  claim if old @draft is not none and old @hitch() is not some(:ask) { @has_kept_sheets(old self) }
  claim if old @has_dents() and not old @stands_refused() {
    @mystery is some(made) and @is_new_page_of(made)
  }

  if @stands_refused() { return }

  // The history may hold the draft's ink, so it goes before the draft does.
  @history = History()
  if edit @draft is some(writing) { writing.lift_pen() }
  if @draft.take() is some(written) and written.has_dents() {
    @turn_to_mystery(written.finished())
    @torn_sheets = written
  } else {
    @turn_to(stories.numbered(@stories_seen), @next_grain())
    @stories_seen += 1
  }
}

fn Game.turn_to_mystery(edit self, take made: Mystery) {
  claim @is_new_page_of(made) and @history.is_empty()

  @turn_to(story_of(made), mystery.grain)
  (@mystery, @is_players) = (made, true)
}

// Whatever was on the pad is gone, and the pencil is in hand, above the paper.
pub fn Game.receive(edit self, take sent: Mystery) {
  claim @is_new_page_of(old sent) and @is_received()
  claim @hand.pose.tool is :pencil and not @hand.pose.is_down

  @turn_to_mystery(sent)
  @hand.move(edit @desk, Pose { ..@hand.pose, tool: :pencil, is_down: false })
}

// Whatever was on the pad is gone, and the pen is in hand.
pub fn Game.start_afresh(edit self) {
  @turn_to_draft(Draft())
  @hand.move(edit @desk, Pose { ..@hand.pose, tool: :pen, is_down: false })
}

fn Game.turn_to_draft(edit self, take writing: Draft) {
  @turn_to(draft.blank_sheet(), @next_grain())
  @draft = writing
}

fn Game.next_grain(self) -> u16 { u16.wrap(@page_number + 1) }

// Each page comes with a new pencil, a clean finger and fresh putty.
fn Game.turn_to(edit self, take story: Story, grain: u16) {
  claim @page_number == old @page_number + 1 and @is_untouched()
  claim @has_page_of(Game.of(old story, grain))
  claim @draft is none and @history.is_empty()

  self = Game {
    ..Game.of(story, grain),
    hand: @hand,
    pencil_turns: @pencil_turns,
    page_number: @page_number + 1,
    stories_seen: @stories_seen,
  }
}

fn Game.has_more_to_read(self) -> Bool { @evidence.any(note => note.has_more_to_read()) }

fn Game.has_dents(self) -> Bool { @draft is some(writing) and writing.has_dents() }

fn Game.stands_refused(self) -> Bool {
  @draft is some(writing) and writing.first_refused() is not none
}

pub fn Game.origin(self) -> Origin {
  if @draft is not none { return :draft }
  if @mystery is none { return :story }
  if @torn_sheets is none { :received_mystery } else { :own_mystery }
}

pub fn Game.stake(self) -> Stake {
  if @draft is some(writing) { return stakes.stake_in(writing) }
  if @origin() is :own_mystery { return :own_mystery }
  if @is_players and @has_more_to_read() { :unread_notes } else { :nothing }
}

pub fn Game.hitch(self) -> Hitch? { stakes.hitch_in(try @draft) }

// Only picking the pen up or putting it down leaves the page, so nothing else can be stopped.
fn Game.can_take_up(self, tool: Tool) -> Bool {
  if tool is :pen { @draft is not none or not @stake().stops(:pen_up) } else { @hitch() is none }
}

pub fn Game.revise(edit self, change: Revision) {
  claim identical(self, Game { ..old self, draft: @draft, history: @history })
  claim if @draft is some(now) and old @draft is some(was) {
    if change is :clear_sheet or now.showing != was.showing {
      @history.is_empty()
    } else {
      @history == old @history
    }
  }

  if edit @draft is some(writing) {
    was_showing = writing.showing
    writing.revise(change)
    if change is :clear_sheet or writing.showing != was_showing { @forget_strokes() }
  }
}

// Taking up the pen goes back to the player's sheets, or else starts a fresh one. Putting it down
// tears them away.
pub fn Game.move_hand(edit self, pose: Pose) {
  claim if old @can_take_up(pose.tool) {
    @is_same_page(old self) == ((pose.tool is :pen) == (old @draft is not none))
      and identical(@hand.pose, pose)
  } else {
    identical(self, old self)
  }

  claim pose.tool is :pen or old @has_pen() or (@is_same_page(old self) and not @has_pen())
  claim pose.can_crush() or @is_unharmed_since(old self)
  claim @has_kept_unread(old self)

  // A lifted hand changes nothing, unless it picks up the pen or puts it down.
  claim if not pose.is_down or pose.tool is :pen {
    if @is_same_page(old self) { identical(@desk, old @desk) } else { @is_untouched() }
  }

  // Any graphite that the player leaves is their work.
  claim if not pose.is_ghostly
      and @is_same_page(old self)
      and @desk.on_pencil < old @desk.on_pencil {
    @has_unfinished_work() or not @has_more_to_read()
  }

  claim if old @can_take_up(pose.tool) and @is_same_page(old self) { @has_recorded(pose, old self) }

  if not @can_take_up(pose.tool) { return }
  if pose.tool is :pen and @draft is none {
    @turn_to_draft(@torn_sheets.take() else Draft())
  } else if pose.tool is not :pen and @draft is not none {
    @tear_off()
  }

  @history.follow(@hand.pose, pose, @desk, @draft)
  if edit @draft is some(writing) { writing.follow(pose) }
  @hand.move(edit @desk, pose)
  if pose.is_down and not pose.is_ghostly and @desk.on_pencil < desk.supply { @is_players = true }
}

pub fn Game.forget_strokes(edit self) {
  claim @history.is_empty() and identical(self, Game { ..old self, history: @history })

  @history = History()
}

pub fn Game.can_undo(self) -> Bool { not @hand.pose.is_down and @history.before_last is not none }

// Takes back the graphite or the ink of the player's last stroke.
pub fn Game.undo(edit self) {
  claim not @can_undo() and identical(@hand.pose, old @hand.pose)
  claim identical(self, Game {
    ..old self,
    desk: @desk,
    draft: @draft,
    hand: @hand,
    history: @history,
  })

  claim if not old @hand.pose.is_down and old @history.before_last is some(found) {
    @has_gone_back_to(found, old self)
  } else {
    identical(self, old self)
  }

  if not @can_undo() { return }
  match @history.take_last() else never {
    :paper(earlier) => {
      @desk.take_back(earlier)
      @hand.report_whole_page()
    }
    :ink(marks) => if edit @draft is some(writing) { writing.restore_ink(marks) }
  }
}

// The hand takes up a tool where it is, without waiting for the pointer to move. That never puts it
// to the paper, but may lift it.
pub fn Game.hold(edit self, tool: Tool, pressure: Pressure, stays_down: Bool = true) {
  claim (stays_down and Pose { ..old @hand.pose, tool, pressure }.can_crush())
    or @is_unharmed_since(old self)

  @move_hand(Pose { ..@hand.pose, tool, pressure, is_down: @hand.pose.is_down and stays_down })
}

pub fn Game.lift_hand(edit self) { @move_hand(Pose { ..@hand.pose, is_down: false }) }

pub fn Game.turn_pencil(edit self) {
  @desk.turn_pencil()
  @pencil_turns += 1
}

// Looks over the page for clues that have come up, or been damaged or crushed.
pub fn Game.examine(edit self) {
  claim identical(self, Game { ..old self, evidence: @evidence })
  claim @evidence.size == old @evidence.size
    and every k, note in @evidence { note.follows_from((old @evidence)[k], @as_new, @desk) }
  claim every note in @evidence { note.hides_no_harm(@as_new, @desk) }

  for edit note in @evidence { note.examine(@as_new, @desk) }
  prove every k, note in @evidence { note.is_true_to(@as_new, @desk) } by {
    clues.looking_invents_nothing(note, (old @evidence)[k], @as_new, @desk)
  }
}

// The part of the page that has changed since this was last called.
pub fn Game.take_changes(edit self) -> Region? {
  claim result == old @hand.changed and identical(self, Game { ..old self, hand: @hand })

  @hand.take_changes()
}

// ## The words that the claims use

pub spec fn Game.is_same_page(self, before: Game) -> Bool { @page_number == before.page_number }

pub spec fn Game.has_pen(self) -> Bool { @draft is not none or @hand.pose.tool is :pen }

pub spec fn Game.is_received(self) -> Bool { @mystery is not none and @torn_sheets is none }

pub spec fn Game.has_unfinished_work(self) -> Bool {
  (@draft is some(writing) and writing.has_work()) or (@is_players and @has_more_to_read())
}

pub spec fn Game.has_no_strokes(self) -> Bool { @history.is_empty() }

pub spec fn Game.has_kept_unread(self, before: Game) -> Bool {
  if before.is_received() and before.has_unfinished_work() {
    @is_same_page(before) and @is_received() and @has_unfinished_work()
  }
}

spec fn Game.has_same_dents(self, before: Game) -> Bool {
  @mystery == before.mystery
    and (@torn_sheets is none) == (before.torn_sheets is none)
    and (@draft is none) == (before.draft is none)
}

// The player's own sheets, whether they're on the pad or torn off.
spec fn Game.sheets(self) -> Draft? {
  if @draft is none { @torn_sheets } else { @draft }
}

pub spec fn Game.has_kept_sheets(self, before: Game) -> Bool {
  opaque
  if before.sheets() is some(was) and was.has_work() {
    @sheets() is some(now)
      and now.has_work()
      and now.has_all_of(was)
      and (now.has_dents() or not was.has_dents())
  }
}

pub proof fn keeping_adds_up(last: Game, middle: Game, first: Game) {
  claim last.has_kept_sheets(last)
  claim if last.has_kept_sheets(middle) and middle.has_kept_sheets(first) {
    last.has_kept_sheets(first)
  }

  if last.sheets() is some(c) and middle.sheets() is some(b) and first.sheets() is some(a) {
    draft.keeping_adds_up(c, b, a)
  }
}

// The page depends on the mystery, and on nothing that was played before.
pub spec fn Game.is_new_page_of(self, made: Mystery) -> Bool {
  @mystery == made and @is_untouched() and @has_page_of(Game.of(story_of(made), mystery.grain))
}

spec fn Game.has_page_of(self, other: Game) -> Bool {
  identical(@story, other.story)
    and identical(@desk, other.desk)
    and identical(@evidence, other.evidence)
}

// The pencil is whole, the paper is as new, and the card is blank.
pub spec fn Game.is_untouched(self) -> Bool {
  @desk.on_pencil == desk.supply and @desk.heights == @as_new and every note in @evidence {
    every clue in note.clues { clue.finding == :hidden }
  }
}

// A page that's been torn off never comes back, and no cell rises on one that hasn't.
pub spec fn Game.can_follow(self, before: Game) -> Bool {
  @page_number > before.page_number
    or (@is_same_page(before) and @desk.can_follow(before.desk) and @as_new == before.as_new)
}

// Nothing has been crushed since then, on that page or on a new one.
pub spec fn Game.is_unharmed_since(self, before: Game) -> Bool {
  if @is_same_page(before) {
    @desk.heights == before.desk.heights
  } else {
    @desk.heights == @as_new
  }
}

spec fn Game.snapshot(self) -> Snapshot {
  if @draft is some(writing) {
    :ink(writing.manuscript.sheets[writing.showing].marks)
  } else {
    :paper(@desk)
  }
}

// No stroke from another page can be undone, and one that starts with a page finds it as it came.
spec fn Game.has_kept_history(self, before: Game) -> Bool {
  if @is_same_page(before) {
    @history.follows_from(before.history, @snapshot(), before.snapshot())
  } else {
    @history.before_last is none and match @history.before_this {
      none => true
      some(:paper(found)) => found.on_pencil == desk.supply
      some(:ink(found)) => if before.torn_sheets is some(kept) {
        found == kept.sheet().marks
      } else {
        found.is_empty()
      }
    }
  }
}

// Each of the player's strokes is kept from its landing to its lifting, and none of the ghost's.
spec fn Game.has_recorded(self, pose: Pose, before: Game) -> Bool {
  (was, page) = (before.history, before.snapshot())
  if pose.is_down and pose.is_ghostly {
    @history.is_empty()
  } else if pose.is_down and pose.tool == before.hand.pose.tool and was.before_this is not none {
    @history == was
  } else {
    (if pose.is_down { @history.before_this == page } else { @history.before_this is none })
      and match was.before_this {
        some(found) if not found.has_marks_of(page) => @history.before_last == found
        some(:paper(found)) if found.heights != before.desk.heights => @history.before_last is none
        else => @history.before_last == was.before_last
      }
  }
}

spec fn Game.has_gone_back_to(self, found: Snapshot, before: Game) -> Bool {
  match found {
    :paper(earlier) => @desk.has_taken_back(before.desk, earlier) and @draft is none
    :ink(marks) => identical(@desk, before.desk)
      and @draft is some(now)
      and before.draft is some(was)
      and now.has_restored(marks, was)
  }
}

// A new page is drawn whole, so it needs no report.
pub spec fn Game.has_kept_track(self, before: Game) -> Bool {
  if @is_same_page(before) { @hand.has_kept_track(@desk, before.hand, before.desk) }
}
