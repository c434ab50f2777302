// The state of the interface, and what the user can do to it. There are no ports here.
import ./asking
import ./dig {
  Dig, changes_only, changes_only_answers, is_correction, is_join, is_pick, is_reconciled, is_split,
  without_answer,
}
import ./form { JoinForm, Portion, SplitForm, TagForm }
import ./fragment { Fragment, Tag, forgets_no_tag, keeps_its_tags, read_label }
import ./matching { Answer, Observation, fits }
import ./mistake { Mistake }
import ./paging
import ./saves { Saves, Unsaved }
import ./totals { Layer, has_same_layer_totals }
import ./typology { PotType, Question, Typology }
import ./wording

// Why a question is being asked. She can pass over one that isn't `needed`.
pub type Reason = needed | checking | second_look

pub data Prompt { question: Question, reason: Reason, page: Size = 0 }

pub fn Prompt.is_on_last_page(self) -> Bool { @page == paging.pages(@question).size - 1 }

pub type Notice = info(Text) | warning(Text)

pub type Screen = key | fragments | totals(Frozen<List<Layer>>)

// Each number is the index of the fragment that the form is about. A removal is of the one that's
// selected in the list.
pub type Dialog =
  | adding(TagForm)
  | correcting(Size, TagForm)
  | splitting(Size, SplitForm)
  | joining(Size, JoinForm)
  | removing

pub type App {
  // This is shared, since the App is copied for each key.
  pub readonly dig: Frozen<Dig>,
  // Goes up whenever `dig` changes, so that main knows when to save.
  pub readonly version: Size = 0,
  pub readonly screen: Screen = :key,
  // The index of the fragment that she's looking at.
  pub readonly in_hand: Size? = none,
  pub readonly prompt: Prompt? = none,
  // Goes up whenever the lists of types should go back to the top.
  pub readonly list_restarts: Size = 0,
  pub readonly saves: Saves = :all_saved,
  pub selected_answer: Size = 0,
  pub selected_fragment: Size = 0,
  pub dialog: Dialog? = none,
  pub notice: Notice? = none,
}
  // **Every change is noticed.** `change` is proved along with each method that calls it.
  claim every method except [change] {
    @version > old @version or (@version == old @version and identical(@dig, old @dig))
  }

  // **No fragment is lost or reweighed,** except by the form or by a removal.
  claim every pub method except [submit_form, remove_selected] {
    @dig.fragments.size == (old @dig).fragments.size
      and every index, was in (old @dig).fragments { keeps_its_tags(was, @dig.fragments[index]) }
  }

  // **Nothing that she does hides a failed save.** Only main notes how a save went.
  claim every pub method except [note_failed_save, note_save] { @saves == old @saves }

  // **Nothing on the screen is stale.** A new App starts that way, and no action spoils it.
  claim every pub method {
    if has_right_prompt(old @prompt, old @in_hand, old @dig.value) {
      has_right_prompt(@prompt, @in_hand, @dig.value)
    }
  }

  claim every pub method {
    if has_current_totals(old @screen, old @dig.value) { has_current_totals(@screen, @dig.value) }
  }

  // **New lists start at the top.** Unless an action restarts them, they're for the same fragment,
  // answers and table. A removal may move that fragment, and the form may retag it.
  claim every pub method {
    @list_restarts > old @list_restarts
      or (@list_restarts == old @list_restarts
        and has_same_lists(old @in_hand, old @dig.value, @in_hand, @dig.value))
  }

// The question on the screen never needs a part that the fragment in hand lacks. Unless she chose
// it, it's the best one, and a queued fragment only goes without one when they've run out.
spec fn has_right_prompt(prompt: Prompt?, in_hand: Size?, dig: Dig) -> Bool {
  index = in_hand else return prompt is none
  fragment = dig.fragments.get(index) else return false
  shown = prompt else return not fragment.is_queued()
    or asking.is_next_question(none, dig.typology, fragment.observations)
  not asking.needs_missing_part(shown.question, fragment.observations) and match shown.reason {
    :needed => asking.is_next_question(shown.question, dig.typology, fragment.observations)
    :checking => asking.is_checking_question(shown.question, dig.typology, fragment.observations)
    :second_look => true
  }
}

spec fn has_current_totals(screen: Screen, dig: Dig) -> Bool {
  if screen is :totals(layers) { identical(layers.value, totals.by_layer(dig.fragments)) }
}

spec fn has_same_lists(was_in_hand: Size?, was: Dig, in_hand: Size?, now: Dig) -> Bool {
  index = was_in_hand else return in_hand is none
  held = was.fragments.get(index) else return true
  identical(now.typology, was.typology)
    and in_hand is some(at)
    and now.fragments.get(at) is some(fragment)
    and fragment.observations == held.observations
    and if now.fragments.size < was.fragments.size { fragment.tag == held.tag } else { at == index }
}

spec fn changes_only_answers_of(in_hand: Size?, was: Dig, now: Dig) -> Bool {
  index = in_hand else return identical(now, was)
  changes_only(index, was, now)
    and if index < was.fragments.size {
      changes_only_answers(was.fragments[index], now.fragments[index])
    }
}

pub fn App.new(take dig: Dig) -> App {
  claim has_right_prompt(result.prompt, result.in_hand, result.dig.value)
  claim result.screen is :key and identical(result.dig.value, old dig)

  var app = App { dig: Frozen.of(dig) }
  app.bring_up(app.dig.next_queued(0))
  app
}

pub fn App.fragment(self) -> read Fragment? { @dig.fragments[try @in_hand] }

fn App.change<E>(edit self, edit_dig: nonblocking fn(edit Dig) fails E) {
  @dig.edit_value(edit_dig)
  @version += 1
  if @screen is :totals(_) { @show_totals() }
}

fn App.bring_up(edit self, index: Size?) {
  @in_hand = index
  @list_restarts += 1
  @ask_next()
}

fn App.ask(edit self, question: Question?, reason: Reason) {
  @prompt = question.map(asked => Prompt { question: asked, reason })
}

// A recorded fragment is left as it is, unless she asks for more questions.
pub fn App.ask_next(edit self) {
  claim has_right_prompt(@prompt, @in_hand, @dig.value)

  @prompt = none
  fragment = @dig.fragments[@in_hand else return]
  @selected_answer = max(fragment.observations.size - 1, 0)
  if fragment.is_queued() {
    @ask(asking.next_question(@dig.typology, fragment.observations), :needed)
  }
}

pub fn App.answer(edit self, take answer: Answer) {
  claim changes_only_answers_of(old @in_hand, old @dig.value, @dig.value)

  // The answer that she has just given is the selected one, wherever it is in her list.
  claim if old @in_hand is some(index) and old @prompt is some(prompt) {
    @dig.fragments[index].observations.get(@selected_answer)
      == Observation { topic: prompt.question.topic, answer: old answer }
  }

  (some(index), some(prompt)) = (@in_hand, @prompt) else return
  observation = Observation { topic: prompt.question.topic, answer }
  before = copy @dig.fragments[index].observations
  @change((edit dig) => dig.answer(index, observation))
  if @dig.fragments[index].observations != before { @list_restarts += 1 }
  @ask_next()
  @selected_answer =
    @dig.fragments[index].observations.find(observation) else panic("her answer was kept")

  // A question about a part only leads up to the check that she asked for.
  if prompt.reason is :checking and observation.topic is :part(_) { @check() }
}

pub fn App.turn_page(edit self) {
  edit prompt = @prompt else return
  prompt.page = if prompt.is_on_last_page() { 0 } else { prompt.page + 1 }
}

pub fn App.take_back(edit self) {
  claim changes_only_answers_of(old @in_hand, old @dig.value, @dig.value)

  // It's the selected answer that goes, from the fragment in hand.
  claim if old @in_hand is some(index)
      and old @selected_answer < (old @dig).fragments[index].observations.size {
    @in_hand == index
      and @dig.fragments[index].observations == without_answer(
        (old @dig).fragments[index].observations,
        old @selected_answer,
        @dig.typology,
      )
  }

  index = @in_hand else return
  at = @selected_answer
  if at >= @dig.fragments[index].observations.size { return }
  @change((edit dig) => dig.take_back(index, at))
  @list_restarts += 1
  @ask_next()
}

// **Undoing a slip.** Answering a new question and taking that straight back leaves the fragment
// with just the answers that it had. This is only here to be proved.
pub fn new_answer_can_be_undone(take app: App, answer: Answer) -> Bool {
  claim result

  (some(index), some(prompt)) = (app.in_hand, copy app.prompt) else return true
  before = copy app.dig.fragments[index].observations
  if before.any(earlier => earlier.topic == prompt.question.topic) { return true }
  app.answer(answer)
  app.take_back()
  app.dig.fragments[index].observations == before
}

pub fn App.look_again(edit self) {
  // The selected answer's question is asked, unless it has left the table or needs a missing part.
  claim identical(@dig, old @dig) and @selected_answer == old @selected_answer
  claim if @fragment() is some(fragment)
      and fragment.observations.get(@selected_answer) is some(selected) {
    @prompt == match asking.question_about(selected.topic, @dig.typology) {
      some(question) if not asking.needs_missing_part(question, fragment.observations) =>
        some(Prompt { question, reason: :second_look })
      else => old @prompt
    }
  }

  fragment = @fragment() else return
  observation = fragment.observations.get(@selected_answer) else return
  question = asking.question_about(observation.topic, @dig.typology)
    else return @warn("That question is no longer in the table.")

  if asking.lacks_part_for(question, fragment.observations) {
    return @warn("That question needs a part that this fragment lacks.")
  }

  @ask(question, :second_look)
}

pub fn App.check(edit self) {
  fragment = @fragment() else return
  question = asking.checking_question(@dig.typology, fragment.observations)
    else return @inform("No other question would tell these types apart.")

  @ask(question, :checking)
}

pub fn App.can_record(self) -> Bool {
  // Enter records nothing while a question could still divide the remaining types.
  claim if result and has_right_prompt(@prompt, @in_hand, @dig.value) {
    @fragment() is some(fragment)
      and asking.is_next_question(none, @dig.typology, fragment.observations)
  }

  @prompt is none and @fragment() is some(fragment) and fragment.is_queued()
}

pub fn App.record(edit self) {
  require @can_record()

  claim old @in_hand is some(index) and not @dig.fragments[index].is_queued()
  claim old @in_hand is some(index)
    and changes_only(index, old @dig.value, @dig.value)
    and @dig.fragments[index].observations == (old @dig).fragments[index].observations

  index = @in_hand else panic("there's a fragment to record")
  @change((edit dig) => dig.record(index))
  @inform("Recorded {@dig.fragments[index].tag.label}.")
  @skip()
}

// Unlike `can_record`, this holds for a fragment that's already recorded as unidentified.
pub fn App.can_pick(self) -> Bool {
  claim result
    == (@prompt is none
      and @fragment() is some(fragment)
      and every pot in @dig.typology.types { not fits(pot, fragment.observations) })

  // A pick takes nothing off the queue while a question could still divide the near misses.
  claim if result and has_right_prompt(@prompt, @in_hand, @dig.value) {
    @fragment() is some(fragment)
      and if fragment.is_queued() {
        asking.is_next_question(none, @dig.typology, fragment.observations)
      }
  }

  @prompt is none
    and @fragment() is some(fragment)
    and matching.match_names(@dig.typology.types, fragment.observations).is_empty()
}

// `pot` has to be one answer away from the fragment in hand.
pub fn App.pick(edit self, pot: PotType) {
  require @can_pick()

  claim old @in_hand is some(index)
    and changes_only(index, old @dig.value, @dig.value)
    and is_pick((old @dig).fragments[index], @dig.fragments[index], pot)

  index = @in_hand else panic("there's a fragment to pick a type for")

  // allow(slow-guard): it reads the table once for each pick, and the save takes far longer.
  @change((edit dig) => dig.pick(index, pot))
  @inform(wording.recorded_as(@dig.fragments[index]))
  @skip()
}

// Moves on to the next fragment in the queue.
pub fn App.skip(edit self) {
  // The lists restart even if the same fragment comes up again.
  claim @list_restarts > old @list_restarts

  @bring_up(@dig.next_queued(if @in_hand is some(index) { index + 1 } else { 0 }))
}

pub fn App.revise(edit self, typology: Typology) {
  claim @dig.typology == typology and @dig.fragments.size == (old @dig).fragments.size
  claim every index, was in (old @dig).fragments {
    is_reconciled(was, @dig.fragments[index], @dig.typology.types)
  }

  if typology == @dig.typology { return @inform("The type table hasn't changed.") }
  queued_before = @queued_count()
  @change((edit dig) => dig.revise(typology))
  requeued = @queued_count() - queued_before
  @inform(
    "The type table is revised, which requeued {requeued.with_noun("fragment", "fragments")}."
  )
  @bring_up(@in_hand else @dig.next_queued(0))
}

pub fn App.queued_count(self) -> Size { @dig.fragments.count(fragment => fragment.is_queued()) }

pub fn App.show_key(edit self) { @screen = :key }

pub fn App.show_fragments(edit self) {
  @screen = :fragments
  if @in_hand is some(index) { @selected_fragment = index }
}

pub fn App.show_totals(edit self) {
  claim @screen is :totals(_) and has_current_totals(@screen, @dig.value)

  @screen = :totals(Frozen.of(totals.by_layer(@dig.fragments)))
}

pub fn App.open_selected(edit self) {
  require @selected_fragment < @dig.fragments.size

  claim @list_restarts > old @list_restarts

  @bring_up(@selected_fragment)
  @show_key()
}

pub fn App.start_adding(edit self) { @dialog = :adding(TagForm.following(@dig.fragments)) }

pub fn App.start_correcting(edit self) {
  require @selected_fragment < @dig.fragments.size

  @dialog = :correcting(@selected_fragment, TagForm.of(@dig.fragments[@selected_fragment].tag))
}

pub fn App.start_splitting(edit self) {
  index = @in_hand else return
  if @dig.fragments[index].tag.count == 1 { return @warn("A single sherd can't be split.") }
  @dialog = :splitting(index, SplitForm.of(@dig.fragments[index].tag, @dig.fragments))
}

pub fn App.start_joining(edit self) {
  index = @in_hand else return
  @dialog = :joining(index, JoinForm.of(@dig.fragments[index].tag))
}

pub fn App.start_removing(edit self) { @dialog = :removing }

// Returns true if a form was accepted. One that has a mistake stays as it was typed.
pub fn App.submit_form(edit self) -> ignorable Bool {
  // **No form lets a tray in twice,** whatever she has typed. So only a removal can.
  claim forgets_no_tag((old @dig).fragments, @dig.fragments)

  // A split or a join keeps each layer's totals.
  claim if old @dialog is some(:splitting(_, _) | :joining(_, _)) {
    has_same_layer_totals((old @dig).fragments, @dig.fragments)
  }

  {
    match copy @dialog {
      some(:adding(form)) => @add(form.tag())
      some(:correcting(index, form)) => @correct(index, form.tag())
      some(:splitting(index, form)) => @split(index, form.portion())
      some(:joining(index, form)) => @join(index, read_label(form.label))
      some(:removing) | none => return false
    }
  } catch mistake {
    @warn("That wasn't done, because {mistake.message}.")
    return false
  }

  true
}

fn App.correct(edit self, index: Size, tag: Tag) {
  claim changes_only(index, old @dig.value, @dig.value)
  claim if succeeds {
    is_correction((old @dig).fragments[index], @dig.fragments[index], tag)
  }

  @change((edit dig) => dig.retag(index, tag))
  @dialog = none
}

// The form stays open for the next fragment in the tray.
fn App.add(edit self, tag: Tag) {
  claim if succeeds {
    identical(@dig.fragments, (old @dig).fragments + [Fragment { tag }])
  }

  @change((edit dig) => dig.add([tag]))
  @inform("Queued {tag.label}.")
  @start_adding()
  if @in_hand is none { @skip() }
}

fn App.split(edit self, index: Size, taken: Portion) {
  // It's the new fragment that comes up.
  claim if succeeds and (old @dig).fragments.get(index) is some(whole) {
    @in_hand == index and is_split((old @dig).fragments, @dig.fragments, index, Tag {
      label: taken.label,
      layer: whole.tag.layer,
      grams: taken.grams,
      count: taken.count,
    })
  }

  @change((edit dig) => dig.split(index, taken.label, taken.count, taken.grams))
  @dialog = none
  @inform("Split off {taken.label}.")
  @bring_up(index)
}

fn App.join(edit self, index: Size, label: Str) {
  claim if succeeds {
    (old @dig).find_label(label) is some(other)
      and is_join((old @dig).fragments, @dig.fragments, index, other)
  }

  into = @dig.find_label(label) else fail Mistake { message: "no bag has the label {label}" }
  message = "Joined to {@dig.fragments[into].tag.label}."
  @change((edit dig) => dig.join(index, into))
  @dialog = none
  @inform(message)
  @bring_up(@dig.next_queued(index))
}

pub fn App.remove_selected(edit self) {
  require @selected_fragment < @dig.fragments.size

  claim identical(@dig.fragments, (old @dig).fragments.without(old @selected_fragment))

  // Her next answer mustn't go to the neighbour of the fragment that she's holding.
  claim if old @in_hand is some(was)
      and was != old @selected_fragment
      and was < (old @dig).fragments.size {
    @in_hand is some(now) and identical(@dig.fragments[now], (old @dig).fragments[was])
  }

  removed = @selected_fragment
  @dialog = none
  @inform("Removed {@dig.fragments[removed].tag.label}.")
  @change((edit dig) => dig.remove(removed))
  held = @in_hand else return
  if held == removed { @bring_up(@dig.next_queued(removed)) }
  if held > removed { @in_hand = held - 1 }
}

pub fn App.inform(edit self, message: Str) { @notice = :info(message) }
pub fn App.warn(edit self, message: Str) { @notice = :warning(message) }

pub fn App.note_failed_save(edit self, failure: Unsaved) {
  @saves = @saves.after_failure(failure)
  @notice = none
}

// Repeating an answer is saved too, but it's no change, so it leaves the warning.
pub fn App.note_save(edit self, before: Dig) {
  if @saves is :failing(_) and @dig.value != before { @saves = @saves.after_saved_change() }
}
