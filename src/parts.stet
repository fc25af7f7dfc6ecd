// The parts of a form, and the ways from one to another.
import ./form { FieldPath, answer_path }
import ./syntax { Shape }

// A part of the form that hasn't been read yet, or a copy of one.
pub type Part {
  pub readonly path: FieldPath,
  pub readonly shape: Shape,
  // If there's a doubt, no rule may use the path, which then only says what a change may reach.
  pub readonly doubt: Doubt? = none,
  pub home: Home = :elsewhere,
  is_in_map: Bool = false,
}

// What isn't known about the way to a part.
pub type Doubt = which_item | which_key

// No real name has a bracket, so these can't be taken for a field's path.
const any_key = ".]"  // ends a map's path, to stand for each of its answers
const no_field = "]"  // is the path of something that isn't in the form

// How a part is tied to a variable that all the passes of a loop reuse. The number is that loop's.
pub type Home =
  | elsewhere
  | variable(Size)    // it's in that variable
  | pointer_to(Size)  // it points into it, during the pass that took the address
  | outlived(Size)    // it was reached by such a pointer after that pass, so it may be any item's

// The home of a copy of a part, or of what its slice or its map holds.
pub fn Home.copied(self) -> Home {
  if self is :variable(_) { :elsewhere } else { self }
}

fn Home.addressed(self) -> Home {
  if self is :variable(n) { :pointer_to(n) } else { self }
}

fn Home.followed(self) -> Home {
  if self is :pointer_to(n) { :variable(n) } else { @copied() }
}

pub fn whole_form(take shape: Shape) -> Part { Part { path: "", shape } }

// A value that isn't from the form, in a loop's variable that may have a part in another pass. It's
// only a Part so that it has a home, since a pointer to it may come to lead into the form.
pub fn outsider(take home: Home) -> Part {
  Part { path: no_field, shape: :record, doubt: :which_item, home }
}

// The name is "" for an embedded struct.
pub fn Part.field(self, name: Str, take shape: Shape) -> Part {
  path = if @path.is_empty() or name.is_empty() { "{@path}{name}" } else { "{@path}.{name}" }
  Part { ..self, path, shape }
}

// A path can only name the current item of a loop over the list.
pub fn Part.item(self, is_current: Bool, take shape: Shape) -> Part {
  doubt: Doubt? = if @doubt is none and not is_current { :which_item } else { @doubt }
  Part { ..self, path: "{@path}[]", shape, doubt, home: @home.copied() }
}

// `key` is none unless it's a constant.
pub fn Part.answer(self, key: Str?, take shape: Shape) -> Part {
  home = @home.copied()
  if key is some(name) and answer_path(@path, name) is some(path) {
    return Part { path, shape, doubt: @doubt, home, is_in_map: true }
  }

  Part { path: "{@path}{any_key}", shape, doubt: :which_key, home, is_in_map: true }
}

pub fn Part.address(self) -> Part {
  Part { ..self, shape: :address(@shape), home: @home.addressed() }
}

pub fn Part.pointee(self) -> Part? {
  (:pointer(shape) | :address(shape)) = @shape else return none
  Part { ..self, shape, home: @home.followed() }
}

// Whether it's a map, a map's address, or inside a map.
pub fn Part.is_of_map(self) -> Bool { @is_in_map or @shape is :map(_) | :address(:map(_)) }

// Whether this is another part or may be inside it, so that a change to that one may change this.
pub fn Part.is_within(self, outer: Part) -> Bool { leads_into(@path, outer.path) }

const name_ends = ascii_set(".[")

fn leads_into(path: Str, outer: Str) -> Bool {
  if path.strip_prefix(outer) is some(rest) {
    return outer.is_empty() or rest.is_empty() or rest.starts_with(".") or rest.starts_with("[")
  }

  (map, some(outer_rest)) = outer.cut_text(any_key) else return false
  answer = path.strip_prefix(map)?.strip_prefix(".") else return false
  leads_into(answer[answer.bytes.find_in(name_ends) else answer.size..], outer_rest)
}
