// The editor's state, and what the user can do to it. There are no ports here.
import extra/tui
import ./findings { Finding }
import ./margin { Margin }
import ./outcome
import ./page { Layout, Page }
import ./plan { PersonId, Plan }
import ./planner
import ./roster { Roster }
import ./survey { Survey }

pub type Panel = people | gaps

// The state is copied at every key, so whatever is worked out from the text is shared, as a Frozen.
pub type App {
  pub readonly page: Page,
  // The keys of the names that are marked absent. Ids would change as the text is edited.
  marked: Set<Text> = Set(),
  pub readonly survey: Frozen<Survey>,
  // These are empty until the survey is done.
  pub readonly findings: Frozen<List<Finding>> = Frozen.of([]),
  pub readonly margin: Frozen<Margin> = Frozen.of(Margin.empty()),
  pub readonly roster: Frozen<Roster> = Frozen.of(Roster {}),
  pub panel: Panel = :people,
  pub shows_help: Bool = false,
  // The paragraphs of a share or a gap that's being shown in full, if there is one.
  pub in_full: List<Text> = [],
  pub selected_person: Size = 0,
  pub selected_finding: Size = 0,
}
  // The gaps that are shown are the survey's, and are never left over from an earlier text.
  claim every finding in @findings.value { findings.is_true(@survey.plan.value, finding) }
  claim if @survey.is_done() { survey.is_complete(@survey.plan.value, @findings.value) }

// Roughly how many shares are worked out between one key and the next. It's enough to survey an
// ordinary family at once.
const shares_per_batch = 20_000

pub fn App.new(text: Str) -> App {
  var app = App { page: Page(text), survey: Frozen.of(Survey(planner.plan_of(text))) }
  app.try_batch()
  app.update_shares()
  app
}

// Returns what the text says. The survey holds it, so the two are never out of step.
pub fn App.plan(self) -> read Plan { @survey.plan.value }

// Returns false if the event isn't one for editing.
pub fn App.handle(edit self, event: tui.Event, layout: Layout) -> Bool {
  before = @page.text()
  is_handled = @page.handle(event, layout)
  if @page.text() != before { @reread() }
  is_handled
}

pub fn App.undo(edit self) {
  if @page.undo() { @reread() }
}

pub fn App.redo(edit self) {
  if @page.redo() { @reread() }
}

pub fn App.scroll_to_cursor(edit self, layout: Layout) { @page.scroll_to_cursor(layout) }

fn App.reread(edit self) {
  plan = planner.plan_of(@page.text())
  if plan != @plan() {
    @survey = Frozen.of(Survey(plan))
    @findings = Frozen.of([])
    @try_batch()
  }

  @update_shares()
}

pub fn App.continue_survey(edit self) {
  @try_batch()
  if @survey.is_done() { @update_shares() }
}

fn App.try_batch(edit self) {
  count = shares_per_batch.ceil_div(@plan().properties.size * (@plan().people.size + 1))
  @survey.edit_value(ongoing => ongoing.advance(count))
  if @survey.is_done() { @findings = Frozen.of(@survey.findings()) }
}

// Returns true if the status line may say "No gaps".
pub fn App.has_no_gaps(self) -> Bool {
  // Then all of each thing goes to people, whichever one or two are absent.
  claim if result {
    every absent: List<PersonId> {
      if survey.is_to_be_tried(@plan(), absent) {
        every division in outcome.divide(@plan(), absent) {
          every fate in division.holders() { fate is :person(_) }
        }
      }
    }
  }

  @survey.is_done() and @findings.is_empty()
}

pub fn App.absent(self) -> List<PersonId> {
  @plan().person_ids().filter(id => @marked.has(@plan().people[id].key))
}

pub fn App.set_absent(edit self, absent: [PersonId]) {
  @marked = Set.of(absent.map(id => copy @plan().people[id].key))
  @update_shares()
}

pub fn App.toggle_selected_person(edit self) {
  entry = @roster.entries.get(@selected_person) else return
  others = @absent().filter(id => id != entry.person)
  @set_absent(if entry.is_absent { others } else { others + [entry.person] })
}

// Marks the people absent who cause the selected gap, and goes to its last sentence.
pub fn App.try_selected_finding(edit self) {
  finding = copy (@findings.get(@selected_finding) else return)
  @set_absent(finding.absent)
  @page.go_to(finding.gap.lines.last() else @page.last_line())
}

fn App.update_shares(edit self) {
  absent = @absent()
  @roster = Frozen.of(Roster(@plan(), absent))
  @margin = Frozen.of(Margin(@plan(), absent, @findings, @page.last_line()))
}
