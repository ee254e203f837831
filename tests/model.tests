// Compares the package with a model in which every value has an id. An edit names its target by
// that id, so the model has no paths to adjust, and can't hit a neighbor.

import treeot { Fields, Op, Path, Reason, Transformed, Value }

// A node's id is its index, and the top of the document is 0.
type Model { nodes: List<Node> }
data Node { place: Place?, content: Content }
type Content = list | map | leaf(Value)
data Place { parent: Int, spot: Spot }

// A list is ordered by rank. Item n starts at 4n + 3, which leaves a rank for each author in
// each gap.
type Spot = key(Text) | rank(Int)

type Intent =
  | create(Place, Value)
  | remove(Int)
  | relocate(Int, Place)
  | overwrite(Int, Value)
  | add(Int, amount: Int)
  | retype(Int, Typing)

data Typing { position: Size, count: Size, added: Text }

fn Typing.picks(self, at: Int) -> Bool { @position <= at < @position + @count }

// Makes some splices of one text all at once. The earlier ones have priority.
fn retyped(text: Str, typings: [Typing]) -> Text {
  var merged = ""
  for at in 0..=text.char_count() {
    for typing in typings {
      if typing.position == at { merged.add(typing.added) }
    }

    if text.char_list().get(at) is some(char) and not typings.any(typing => typing.picks(at)) {
      merged.push_char(char)
    }
  }

  merged
}

fn Model.load(edit self, value: Value, place: Place?) {
  id = @nodes.size
  match value {
    :list(items) => {
      @nodes.push(Node { place, content: :list })
      for at, item in items { @load(item, Place { parent: id, spot: :rank(4 * at + 3) }) }
    }
    :map(fields) => {
      @nodes.push(Node { place, content: :map })
      for at, key in fields.keys {
        @load(fields.values[at], Place { parent: id, spot: :key(key) })
      }
    }
    else => @nodes.push(Node { place, content: :leaf(value) })
  }
}

fn Model.ids(self) -> List<Int> { List.filled_by(@nodes.size, id => id) }

fn Model.children(self, parent: Int) -> List<Int> {
  @ids().filter(id => @nodes[id].place?.parent == parent).sorted_by(id => {
    if @nodes[id].place?.spot is some(:rank(rank)) { rank } else { 0 }
  })
}

fn Model.key(self, id: Int) -> Text? {
  if @nodes[id].place?.spot is some(:key(key)) { key } else { none }
}

fn Model.value(self, id: Int) -> Value {
  match @nodes[id].content {
    :list => :list(@children(id).map(child => @value(child)))
    :map => :map(Fields.of(@children(id).map(child => (@key(child) else "", @value(child)))))
    :leaf(value) => value
  }
}

fn Model.path(self, id: Int) -> Path {
  place = @nodes[id].place else return []
  @path(place.parent) + match place.spot {
    :key(key) => [:key(key)]
    :rank(_) => [:index(@children(place.parent).find(id) else panic("it's a child"))]
  }
}

fn Model.is_in(self, id: Int, outer: Int) -> Bool {
  id == outer or (@nodes[id].place is some(place) and @is_in(place.parent, outer))
}

// Whether an intent throws away this node, going by the document that its author saw.
fn Model.erases(self, intent: Intent, id: Int) -> Bool {
  match intent {
    :remove(target) => @is_in(id, target)
    :overwrite(target, _) => id != target and @is_in(id, target)
    else => false
  }
}

fn Model.after(self, intents: [Intent]) -> Model {
  var next = copy self
  for intent in intents {
    match intent {
      :create(place, value) => next.nodes.push(Node { place, content: :leaf(value) })
      :remove(_) => {}
      :relocate(id, place) => next.nodes[id].place = place
      :overwrite(id, value) => next.nodes[id].content = :leaf(value)
      :add(id, amount) => if next.nodes[id].content is :leaf(:integer(number)) {
        next.nodes[id].content = :leaf(:integer(number.add_int(amount)))
      }
      :retype(id, _) => if @nodes[id].content is :leaf(:text(text)) {
        typings = intents.filter_map(other => {
          if other is :retype(same, typing) and same == id { typing } else { none }
        })

        next.nodes[id].content = :leaf(:text(retyped(text, typings)))
      }
    }
  }

  for id in @ids() {
    if intents.any(intent => @erases(intent, id)) { next.nodes[id].place = none }
  }

  next
}

fn Model.op(self, intent: Intent) -> Op {
  match intent {
    :create(_, value) => treeot.insert(@after([intent]).path(@nodes.size), value)
    :remove(id) => treeot.delete(@path(id))
    :relocate(id, _) => treeot.move(@path(id), @after([intent]).path(id))
    :overwrite(id, value) => treeot.set(@path(id), value)
    :add(id, amount) => treeot.increment(@path(id), amount)
    :retype(id, typing) => treeot.splice(@path(id), typing.position, typing.count, typing.added)
  }
}

// Lists every edit that author 1 or 2 could make, with two choices of key and of value,
// and three of what to type.
fn Model.intents(self, author: Int) -> List<Intent> {
  var places = List<Place>(), intents = List<Intent>()
  for parent, node in @nodes {
    if node.content is :map {
      for key in ["new", "other"] { places.push(Place { parent, spot: :key(key) }) }
    } else if node.content is :list {
      gaps = @children(parent).size + 1
      for gap in 0..gaps { places.push(Place { parent, spot: :rank(4 * gap + author) }) }
    }
  }

  values = [Value.text("by {author}"), :text("by either")]
  for place in places {
    intents.extend(values.map(value => Intent.create(place, value)))
  }

  for id, node in @nodes {
    intents.extend(values.map(value => Intent.overwrite(id, value)))
    if node.content is :leaf(:integer(_)) { intents.push(:add(id, 100 * author)) }
    if node.content is :leaf(:text(text)) {
      for position in 0..=text.char_count() {
        for count in 0..=text.char_count() - position {
          for added in ["", "é{author}", "x"] {
            intents.push(:retype(id, Typing { position, count, added }))
          }
        }
      }
    }

    home = node.place else continue
    intents.extend([:remove(id), :relocate(id, home)])
    for place in places {
      if not @is_in(place.parent, id) and not is_beside(place, home) {
        intents.push(:relocate(id, place))
      }
    }
  }

  intents
}

// A move to the gap on either side of an item leaves it where it is.
fn is_beside(place: Place, home: Place) -> Bool {
  place.parent == home.parent
    and (place.spot, home.spot) is (:rank(rank), :rank(own))
    and (rank - own).abs() < 4
}

fn destination(intent: Intent) -> Place? {
  if intent is :create(place, _) | :relocate(_, place) { place } else { none }
}

// Says why an intent should be dropped, whatever its priority.
fn Model.why_impossible(self, intent: Intent, other: Intent) -> Reason? {
  is_target_gone = match intent {
    :create(_, _) => false
    :remove(id) | :relocate(id, _) | :overwrite(id, _) => @erases(other, id)
    :add(id, _) | :retype(id, _) =>
      @erases(other, id) or (other is :overwrite(same, _) and same == id)
  }

  if is_target_gone { return :target_gone }
  parent = (try destination(intent)).parent
  is_overwritten = other is :overwrite(same, _) and same == parent
  if is_overwritten or @erases(other, parent) { :destination_gone } else { none }
}

fn Model.compete(self, first: Intent, second: Intent) -> Bool {
  if destination(first) is some(place) and place == destination(second) { return true }

  match (first, second) {
    (:overwrite(one, _), :overwrite(another, _)) => one == another
    (:relocate(one, here), :relocate(another, there)) => {
      one == another or (@is_in(here.parent, another) and @is_in(there.parent, one))
    }
    else => false
  }
}

// Whether an intent only removes characters that another removes too.
fn is_covered(intent: Intent, other: Intent) -> Bool {
  (intent, other) is (:retype(id, own), :retype(same, theirs))
    and same == id
    and own.added.is_empty()
    and own.count > 0
    and theirs.picks(own.position)
    and theirs.picks(own.position + own.count - 1)
}

// Returns why each of two intents should be dropped, if it should.
fn Model.verdict(self, first: Intent, second: Intent, is_same_op: Bool) -> (Reason?, Reason?) {
  adds_up = first is :add(_, _) | :create(Place { spot: :rank(_), .. }, _)
    or first is :retype(_, Typing { count: 0, .. })
  if is_same_op and not adds_up { return (:already_done, :already_done) }
  if is_covered(first, second) { return (:already_done, none) }
  if is_covered(second, first) { return (none, :already_done) }

  reasons = (@why_impossible(first, second), @why_impossible(second, first))
  if reasons is (none, none) and @compete(first, second) { (none, :outranked) } else { reasons }
}

fn reason(transformed: Transformed) -> Reason? {
  if transformed is :dropped(why) { why } else { none }
}

fn after(document: Value, op: Op, transformed: Transformed) -> Value {
  var changed = copy document
  treeot.apply_all(edit changed, [op] + transformed.ops())
  changed
}

test "every pair of edits to a small document merges as the model does" {
  set_time_limit(120s)
  document = Value.from_json(
    each(
      `[1,2,3,4]`,
      `[[1,2],[3],[]]`,
      `[[[[1],2]],3]`,
      `{"a":{"b":{"c":1}},"d":{"c":2}}`,
      `{"a":[1,{"b":[2]},3],"c":[{}]}`,
      `"a😀bcd"`,
      `[["ab"],{"t":"😀"},"c",1]`,
    )
  )

  var model = Model { nodes: [] }
  model.load(document, none)
  seconds = model.intents(2).map(intent => (intent, model.op(intent)))
  for first in model.intents(1) {
    first_op = model.op(first)
    for (second, second_op) in seconds {
      verdict = model.verdict(first, second, first_op == second_op)
      var survivors = List<Intent>()
      if verdict.0 is none | some(:already_done) { survivors.push(first) }
      if verdict.1 is none { survivors.push(second) }
      expected = model.after(survivors).value(0)

      (new_first, new_second) = treeot.transform(first_op, second_op)
      expect (reason(new_first), reason(new_second)) == verdict
      expect after(document, first_op, new_second) == expected
      expect after(document, second_op, new_first) == expected
    }
  }
}
