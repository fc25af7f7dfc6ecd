part of tracer

// Before Go 1.22, a loop has one variable for all of its passes. A pointer to it that outlives its
// pass then leads to another item. That's only followed in an unrolled loop, since any other lets
// go of whatever a pass leaves behind.

// Marks the item that a pass has just put in its variable.
fn Tracer.mark_reused_item(edit self, repeat: Loop, loop_number: Size, edit locals: Locals) {
  :variable(variable) = repeat.item else return
  edit item = locals[variable.id]
  match edit item {
    :part(part) => {
      // A part can only have one home, so another loop's is given up.
      if part.home is not :elsewhere { @let_go(repeat.source, :part(copy part)) }
      part.home = :variable(loop_number)
    }
    :unknown(_) | :wording(_) if @reused_items[loop_number].any(each => each is :part(_)) => {
      item = :part(parts.outsider(:variable(loop_number)))
    }
    else => {}
  }
}

// A pointer whose own variable ends with the pass isn't kept. `outer` has those that go on.
fn end_pass(loop_number: Size, outer: [Size], edit exits: [Exit], edit locals: Locals) {
  locals.retain((id, _) => outer.has(id))
  for _, edit value in locals { outlive(loop_number, edit value) }
  for edit exit in exits {
    match edit exit.way {
      :leave(_, at_jump) => for _, edit value in at_jump { outlive(loop_number, edit value) }
      :finish(results) => for edit value in results { outlive(loop_number, edit value) }
    }
  }
}

fn outlive(loop_number: Size, edit value: Value) {
  match edit value {
    :part(part) => if part.home == :pointer_to(loop_number) { part.home = :outlived(loop_number) }
    :list(values) => for edit each in values { outlive(loop_number, edit each) }
    :lookup(lookup) => for edit each in lookup.values { outlive(loop_number, edit each) }
    else => {}
  }
}
