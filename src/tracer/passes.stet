part of tracer

// Before Go 1.22, a loop has one variable for all of its passes. A pointer to it that outlives its
// pass then leads to another item. That's only followed in an unrolled loop, since any other lets
// go of whatever a pass leaves behind.

// Marks the item that a pass has just put in its variable.
fn Tracer.share_item(edit self, repeat: Loop, shared: Size, edit locals: Locals) {
  :variable(variable) = repeat.item else return
  edit item = locals[variable.id]
  match edit item {
    :part(part) => {
      // A part can only have one home, so another loop's is given up.
      if part.home is not :elsewhere { @let_go(repeat.source, :part(copy part)) }
      part.home = :variable(shared)
    }
    :unknown(_) | :wording(_) if @shared_items[shared].any(each => each is :part(_)) => {
      item = :part(parts.outsider(:variable(shared)))
    }
    else => {}
  }
}

// A pointer whose own variable ends with the pass isn't kept. `outer` has those that go on.
fn end_pass(shared: Size, outer: [Size], edit exits: [Exit], edit locals: Locals) {
  locals.retain((id, _) => outer.has(id))
  for _, edit value in locals { outlive(shared, edit value) }
  for edit exit in exits {
    match edit exit.way {
      :leave(_, at_jump) => for _, edit value in at_jump { outlive(shared, edit value) }
      :finish(results) => for edit value in results { outlive(shared, edit value) }
    }
  }
}

fn outlive(shared: Size, edit value: Value) {
  match edit value {
    :part(part) => if part.home == :pointer_to(shared) { part.home = :outlived(shared) }
    :list(values) => for edit each in values { outlive(shared, edit each) }
    :lookup(lookup) => for edit each in lookup.values { outlive(shared, edit each) }
    else => {}
  }
}
