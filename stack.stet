// The order of the windows, who owns whom, and which one is active. Nothing here knows where a
// window is on a display.
part stack/specs, stack/lemmas

// Ids are given out in rising order, and never reused.
pub type WindowId = distinct Int

// The window has been closed, or was never opened here.
pub data UnknownWindow { id: WindowId }

UnknownWindow is Shown {
  fn text(self) -> Text { "window {Int(@id)} isn't open" }
}

// The window can't be minimized while this dialog is open. It's the newest one that prevents it.
pub data DialogInTheWay { id: WindowId, dialog: WindowId }

DialogInTheWay is Shown {
  fn text(self) -> Text {
    "window {Int(@id)} can't be minimized while dialog {Int(@dialog)} is open"
  }
}

// A window that's covered by others still shows. One that's minimized says so, whatever its owners
// are.
pub type Visibility = showing | minimized | hidden_by_owner

// What a window keeps the user from, while it's open. It never blocks the windows that it owns.
pub type Blocks = nothing | family | everything

pub type Entry {
  pub readonly id: WindowId,
  // Its family's root, each owner in between, and then the window itself.
  pub readonly lineage: List<WindowId>,
  pub readonly layer: Int,
  pub readonly blocks: Blocks,
} where lineage.size > 0
  claim @lineage[@lineage.size - 1] == @id

// A family is named by the one window in it that has no owner.
pub fn Entry.family(self) -> WindowId { @lineage[0] }

pub fn Entry.owner(self) -> WindowId? { @lineage.get(@lineage.size - 2) }

// Whether this window is `top`, or is owned by it, directly or through other windows. A window has
// the same position in every lineage that it's in, so there's only one place to look.
fn Entry.is_in_branch(self, top: Entry) -> Bool { @lineage.get(top.lineage.size - 1) == top.id }

fn Entry.blocks_family(self, family: WindowId) -> Bool {
  @blocks is not :nothing and @family() == family
}

// A dialog can only be hidden along with all that it blocks, so only with its whole family.
fn Entry.prevents_minimizing(self, top: Entry) -> Bool {
  @blocks is not :nothing and @is_in_branch(top) and (@blocks is :everything or @family() != top.id)
}

inline fn Entry.is_hidden(self, minimized: Set<WindowId>) -> Bool {
  claim result == any id in @lineage { minimized.has(id) }

  // The first test spares a caller that never minimizes a walk up every lineage.
  not minimized.is_empty() and @lineage.any(id => minimized.has(id))
}

// An entry for a taskbar or a switcher. The id is that of the family's window with no owner.
pub data Family { id: WindowId, is_minimized: Bool }

pub type Stack {
  // From back to front, with the hidden ones.
  pub readonly entries: List<Entry> = [],
  // The same windows, in the order that they were last opened or active.
  history: List<WindowId> = [],
  // The families, in the order that they were last raised. The entries can't tell this across
  // layers, and the history forgets it when the window that was used closes.
  raised: List<WindowId> = [],
  // What these own is hidden too, but is only here if it was minimized itself.
  pub readonly minimized: Set<WindowId> = Set(),
  active_id: WindowId? = none,
  next_id: Int = 1,
}
  // An owned window is above its owner, and a higher layer is above a lower one.
  claim owners_are_behind(@entries) and layers_ascend(@entries)
  claim owners_are_open(@entries) and lineages_agree(@entries)
  claim is_fit_to_be_active(@active_id, @entries, @minimized)
  claim dialogs_hide_with_families(@entries, @minimized)
  claim every id in @minimized { Int(id) < @next_id }
  claim lists_all(@history, @entries)
  claim @entries.all_distinct(entry => entry.id)
  claim every entry in @entries {
    Int(entry.id) < @next_id and every id in entry.lineage { Int(id) < @next_id }
  }
  // So an id is never reused.
  claim every method { @next_id >= old @next_id }

pub fn Stack.new() -> Stack { Stack {} }

pub fn Stack.get(self, id: WindowId) -> read Entry fails UnknownWindow {
  @entries.first_where(entry => entry.id == id) else fail UnknownWindow { id }
}

pub fn Stack.active(self) -> WindowId? { @active_id }

pub fn Stack.shows(self, entry: Entry) -> Bool { not entry.is_hidden(@minimized) }

pub inline fn Stack.visibility(self, entry: Entry) -> Visibility {
  if @shows(entry) { return :showing }
  if @minimized.has(entry.id) { :minimized } else { :hidden_by_owner }
}

// Returns each family once, with the showing ones first, and in each group the most recently
// raised.
pub fn Stack.families(self) -> List<Family> {
  families = @raised.reversed().map(id => Family { id, is_minimized: @minimized.has(id) })
  families.sorted_by(family => family.is_minimized)
}

// Returns the dialog that would get this window's input, if there is one.
pub fn Stack.blocker(self, id: WindowId) -> WindowId? fails UnknownWindow {
  claim if succeeds { (result is none) == is_unblocked(@entries, @get(id)) }

  // No window shows while the dialog that would take its clicks is hidden.
  claim if succeeds and result is some(dialog) and @shows(@get(id)) {
    any entry in @entries { entry.id == dialog and @shows(entry) }
  }

  target = input_target(@entries, @get(id))
  if target.id == id { none } else { target.id }
}

// Adds a window, brings its family forward and activates it, or the dialog that blocks it. Under a
// hidden owner, a dialog brings its owners back first, and any other window stays hidden.
pub fn Stack.open(edit self, owner: WindowId?, layer: Int, blocks: Blocks = :nothing) -> WindowId
    fails UnknownWindow {
  claim fails == (owner is some(owner_id) and not (old self).is_open(owner_id))
  claim if fails { self == old self }
  claim if succeeds and owner is some(owner_id) {
    @get(owner_id).is_or_owns(@get(result)) and result != owner_id
  }

  claim if succeeds { @has_opened(result, owner, layer, blocks, old self) }
  claim if succeeds { @has_presented(@get(result), old self) }

  id = WindowId(@next_id)
  var entry = Entry { id, lineage: [id], layer, blocks }
  if owner is some(owner_id) {
    parent = @get(owner_id)
    entry = Entry { id, lineage: parent.lineage + [id], layer: max(layer, parent.layer), blocks }
  }

  prove is_as_declared(entry, owner, layer, blocks, @entries)
  prove lineages_agree(@entries + [entry])
  @next_id = @next_id.checked_add(1) else panic("every window id has been used")
  if blocks is :nothing and not @shows(entry) { @add_hidden(entry) } else { @add_showing(entry) }

  // The entries were only reordered, so the new id still finds this one.
  prove @entries.has(entry) and every other in @entries { other.id != id or other == entry }
  id
}

// Activates a window, or the dialog that blocks it, and returns which. A hidden window is brought
// back first.
pub fn Stack.activate(edit self, id: WindowId) -> WindowId fails UnknownWindow {
  claim fails == not (old self).is_open(id)
  claim if fails { self == old self }
  claim if (old self).get(id) returns wanted {
    succeeds
      and @has_brought_back(wanted, old self)
      and if (old self).shows(wanted) {
        @has_activated(result, old @entries)
      } else {
        @has_raised_with_blocker(id, old self)
      }
  }

  claim is_permutation(@entries, old @entries)
  claim if succeeds and is_unblocked(old @entries, (old self).get(id)) { result == id }
  claim if succeeds {
    result == ((old self).blocker(id) else id) and @active() == result
  }

  wanted = @get(id)
  spec asked = wanted
  target = input_target(@entries, wanted)
  if not @shows(wanted) {
    returning = copy wanted
    bring_back(edit @minimized, returning)
    raise(edit @entries, edit @raised, returning)
  }

  proof input_target_shows(old @entries, @minimized, asked)
  proof unblocked_in_any_order(old @entries, @entries, target)
  spec halfway = @entries
  give_activation(edit @entries, edit @history, edit @raised, target)
  proof unblocked_in_any_order(old @entries, @entries, asked)
  prove if not (old self).shows(asked) {
    others_stayed_behind(asked.family(), target.family(), old @entries, @entries)
  }

  @active_id = target.id
  target.id
}

// Hides a window and all that it owns, and returns those that showed until now. If one of them was
// active, the minimized window's owner takes over, or else the window that was active before.
pub fn Stack.minimize(edit self, id: WindowId) -> List<WindowId>
    fails UnknownWindow | DialogInTheWay {
  claim succeeds == (old self).can_minimize(id)
  claim if fails { self == old self }
  claim if succeeds {
    @has_minimized(id, old self) and result == (old self).showing_under(id)
  }

  claim if succeeds { @has_passed_to_owner((old self).get(id), old self) }
  claim is_permutation(@entries, old @entries)

  top = copy @get(id)
  dialogs = @entries.filter(entry => entry.prevents_minimizing(top))
  if dialogs.max_by(entry => Int(entry.id)) is some(newest) {
    fail DialogInTheWay { id, dialog: newest.id }
  }

  hid = @entries.filter(entry => entry.is_in_branch(top) and @shows(entry)).map(entry => entry.id)
  proof filter_is(@entries, entry => entry.prevents_minimizing(top))
  proof minimize_finds_what_shows(self, top)
  proof heirs_show(self, top)
  prove hid == @showing_under(id)
  spec lost_active = any entry in @entries { @active_id == entry.id and entry.lineage.has(id) }
  prove lost_active == (@active_id is some(active) and hid.has(active))

  @minimized.add(id)
  prove dialogs_hide_with_families(@entries, @minimized)
  if @active_id is some(active) and hid.has(active) {
    prove top.owner() is none or any entry in @entries {
      entry.id == top.owner() and (old self).shows(entry) and not entry.lineage.has(id)
    }

    @active_id =
      pass_activation(edit @entries, edit @history, edit @raised, @minimized, top.owner())
  }

  hid
}

// Closes a window and all that it owns, and returns their ids. If one of them was active, the
// closed window's owner takes over, or else the showing window that was active before.
pub fn Stack.close(edit self, id: WindowId) -> List<WindowId> fails UnknownWindow {
  claim fails == not (old self).is_open(id)
  claim if fails { self == old self }
  claim if (old self).get(id) returns top {
    succeeds
      and @has_closed(top, old self)
      and result == (old @entries).filter(entry => top.is_or_owns(entry)).map(entry => entry.id)
  }

  claim if (old self).get(id) returns top { @has_passed_activation(top, old self) }
  claim @hides_the_same(old self)
  claim if succeeds {
    every entry in old @entries { @is_open(entry.id) != result.has(entry.id) }
  }

  claim if succeeds {
    every entry in old @entries { @entries.has(entry) or result.has(entry.id) }
  }

  closing = copy @get(id)
  proof heirs_show(self, closing)
  closed = remove_branch(edit @entries, closing)
  forget(edit @history, edit @minimized, closed)
  if closing.owner() is none { @raised.retain(family => family != id) }
  proof branch_and_rest_are_all(old @entries, closing, closed, @entries)
  proof rest_stay_in_order(old @entries, closing, @entries)
  proof none_is_orphaned(old @entries, closing, closed, @entries)
  proof history_loses_the_same(old @entries, closed, @entries, old @history, @history)

  // Even a window that stays active is checked again, since an older dialog may now block it.
  heir = if @active_id is some(active) and closed.has(active) {
    closing.owner()
  } else {
    @active_id
  }

  prove heir is none or any entry in old @entries {
    entry.id == heir and (old self).shows(entry) and not closing.is_or_owns(entry)
  }

  prove every entry in old @entries {
    if (old self).shows(entry) and not closing.is_or_owns(entry) {
      @entries.has(entry) and not entry.is_hidden(@minimized)
    }
  }

  @active_id = pass_activation(edit @entries, edit @history, edit @raised, @minimized, heir)
  closed
}

fn Stack.add_showing(edit self, entry: Entry) {
  proved require @can_add(entry) and (entry.blocks is not :nothing or @shows(entry))
  claim is_permutation(@entries, old @entries + [entry])
  claim @has_brought_back(entry, old self) and @has_raised_with_blocker(entry.id, old self)

  bring_back(edit @minimized, entry)
  @entries.push(entry)
  @history.push(entry.id)
  prove @entries == old @entries + [entry] and @entries.has(entry)
  prove lists_all(@history, @entries)
  prove dialogs_hide_with_families(@entries, @minimized)

  // This puts it in its layer, even if a dialog then takes the activation.
  raise(edit @entries, edit @raised, entry)
  spec halfway = @entries
  active = input_target(@entries, entry)
  proof input_target_shows(@entries, @minimized, entry)
  give_activation(edit @entries, edit @history, edit @raised, active)
  @active_id = active.id
  proof raised_twice(old @entries, entry, halfway, active.family(), @entries)
  proof unblocked_in_any_order(halfway, @entries, entry)
  prove is_permutation(@entries, old @entries + [entry])
  prove @entries.has(entry) and @entries.has(active)

  // This step makes the search for the limit on ids much shorter.
  prove every other in @entries { other == entry or (old @entries).has(other) }
  prove active == entry or not is_unblocked(@entries, entry)
}

fn Stack.add_hidden(edit self, entry: Entry) {
  proved require @can_add(entry) and entry.blocks is :nothing and not @shows(entry)
  claim is_permutation(@entries, old @entries + [entry])
  claim @has_presented(entry, old self)

  @entries.push(entry)
  @history.push(entry.id)
  prove @entries == old @entries + [entry] and @entries.has(entry)
  prove lists_all(@history, @entries)

  // The active window stays so, which makes it more recent than this one.
  if @active_id is some(active) { move_to_end(edit @history, active) }
  prove lists_all(@history, @entries)
  sort_into_layers(edit @entries)
  proof sorted_in(old @entries, entry, @entries)
  proof hidden_changes_no_activation(old @entries, entry, @entries, @active_id, @minimized)
}

// The helpers below take a Stack's fields, since their callers are partway through a change.

// Removes a window and all that it owns, and returns their ids.
fn remove_branch(edit entries: List<Entry>, top: Entry) -> List<WindowId> {
  proved require entries.has(top) and lineages_agree(entries)
  claim entries == (old entries).filter(entry => not top.is_or_owns(entry))
  claim result == (old entries).filter(entry => top.is_or_owns(entry)).map(entry => entry.id)

  removed = entries.filter(entry => entry.is_in_branch(top)).map(entry => entry.id)
  entries.retain(entry => not entry.is_in_branch(top))
  removed
}

fn forget(edit history: List<WindowId>, edit minimized: Set<WindowId>, closed: [WindowId]) {
  claim every id: WindowId {
    history.has(id) == ((old history).has(id) and not closed.has(id))
  }

  claim every id: WindowId {
    minimized.has(id) == ((old minimized).has(id) and not closed.has(id))
  }

  gone = Set.of(closed)
  history.retain(id => not gone.has(id))
  minimized.retain(id => not gone.has(id))
}

fn bring_back(edit minimized: Set<WindowId>, entry: Entry) {
  claim every id: WindowId {
    minimized.has(id) == ((old minimized).has(id) and not entry.lineage.has(id))
  }

  for id in entry.lineage { _ = minimized.swap_remove(id) }
}

// Activates the heir, or with none, the showing window that was last active or opened. Returns the
// active window, which is none if nothing shows.
fn pass_activation(
  edit entries: [Entry],
  edit history: List<WindowId>,
  edit raised: List<WindowId>,
  minimized: Set<WindowId>,
  heir: WindowId?,
) -> WindowId? {
  proved require entries.all_distinct(entry => entry.id) and lists_all(history, entries)
  proved require owners_are_behind(entries) and layers_ascend(entries) and owners_are_open(entries)
  proved require dialogs_hide_with_families(entries, minimized) and lineages_agree(entries)
  proved require heir is none
    or any entry in entries { entry.id == heir and not entry.is_hidden(minimized) }

  claim is_permutation(entries, old entries) and lists_all(history, entries)
  claim owners_are_behind(entries) and layers_ascend(entries) and owners_are_open(entries)
  claim dialogs_hide_with_families(entries, minimized)
  claim lineages_agree(entries)
  claim entries.all_distinct(entry => entry.id)
  claim is_fit_to_be_active(result, entries, minimized)
  claim if result is none {
    entries == old entries
  } else {
    any entry in entries {
      entry.id == result and family_came_forward(entry.family(), old entries, entries)
    }
  }

  claim every entry in entries {
    if heir == entry.id and is_unblocked(entries, entry) { result == entry.id }
  }

  hidden = Set.of(entries.filter(entry => entry.is_hidden(minimized)).map(entry => entry.id))
  next = try (heir else history.last_where(id => not hidden.has(id)))
  wanted = entries.first_where(entry => entry.id == next) else never
  spec asked = wanted
  target = input_target(entries, wanted)
  proof input_target_shows(entries, minimized, wanted)
  give_activation(edit entries, edit history, edit raised, target)
  proof unblocked_in_any_order(old entries, entries, asked)
  target.id
}

fn give_activation(
  edit entries: [Entry],
  edit history: List<WindowId>,
  edit raised: List<WindowId>,
  target: Entry,
) {
  proved require entries.has(target) and is_unblocked(entries, target)
  proved require owners_are_behind(entries) and layers_follow_owners(entries)
  proved require lists_all(history, entries) and owners_are_open(entries)
  claim is_permutation(entries, old entries)
  claim owners_are_behind(entries) and layers_ascend(entries)
  claim lists_all(history, entries) and owners_are_open(entries)
  claim entries.has(target) and is_unblocked(entries, target)
  claim if layers_ascend(old entries) { family_came_forward(target.family(), old entries, entries) }

  raise(edit entries, edit raised, target)
  move_to_end(edit history, target.id)
}

// The id is added if it isn't there yet.
fn move_to_end(edit ids: List<WindowId>, id: WindowId) {
  claim ids.last() == id
  claim every other: WindowId { ids.has(other) == (other == id or (old ids).has(other)) }

  if ids.last() == id { return }
  ids.retain(other => other != id)
  ids.push(id)
}

// Returns the window that gets the input that's meant for `wanted`. Only the newest dialog counts,
// so two dialogs can never block each other.
fn input_target(entries: [Entry], wanted: Entry) -> Entry {
  proved require entries.all_distinct(entry => entry.id)
  proved require lineages_agree(entries) and entries.has(wanted)
  claim is_unblocked(entries, result) and (result == wanted or entries.has(result))
  claim if is_unblocked(entries, wanted) { result == wanted }
  claim result == wanted or result.blocks_family(wanted.family()) or any alert in entries {
    alert.blocks is :everything and result.blocks_family(alert.family())
  }

  alerts = entries.filter(entry => entry.blocks is :everything)
  family = alerts.max_by(entry => Int(entry.id))?.family() else wanted.family()
  dialogs = entries.filter(entry => entry.blocks_family(family))
  dialog = dialogs.max_by(entry => Int(entry.id)) else return wanted
  prove wanted.is_in_branch(dialog) == dialog.is_or_owns(wanted)
  if wanted.is_in_branch(dialog) { wanted } else { dialog }
}

// Brings each window of this one's family to the front of its layer, with this one's branch
// foremost, and records the family as the last that was raised.
fn raise(edit entries: [Entry], edit raised: List<WindowId>, window: Entry) {
  proved require owners_are_behind(entries) and layers_follow_owners(entries)
  claim is_permutation(entries, old entries)
  claim owners_are_behind(entries) and layers_ascend(entries)
  claim if owners_are_open(old entries) { owners_are_open(entries) }
  claim if others_are_in_layers(window.family(), old entries) {
    family_came_forward(window.family(), old entries, entries)
  }

  // Other families share none of the lineage, so the stable sort keeps their order. A window shares
  // at least as much as its owner does, so it stays in front of it.
  entries.sort_by(entry => (entry.layer, shared_depth(entry.lineage, window.lineage)))
  move_to_end(edit raised, window.family())
}

// Takes a window that was added last to the front of its layer. The stable sort moves no other.
fn sort_into_layers(edit entries: [Entry]) {
  proved require owners_are_behind(entries) and layers_follow_owners(entries)
  claim is_permutation(entries, old entries)
  claim owners_are_behind(entries) and layers_ascend(entries)
  claim if owners_are_open(old entries) { owners_are_open(entries) }
  claim layers_keep_order(old entries, entries)

  entries.sort_by(entry => entry.layer)
}

// Counts the windows that two lineages begin with in common.
fn shared_depth(a: [WindowId], b: [WindowId]) -> Size {
  claim result <= a.size and result <= b.size
  claim every i in 0..result { a[i] == b[i] }
  claim result == a.size or result == b.size or a[result] != b[result]

  shorter = min(a.size, b.size)
  for i in 0..shorter {
    if a[i] != b[i] { return i }
  }

  shorter
}
