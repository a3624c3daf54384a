// Searching with `p` and `g`, and accepting or discarding what they find.
part of app

pub fn App.propose(edit self) {
  // It changes nothing yet, and it either shows a proposal or says why there's none.
  claim @history == old @history
  claim @mode is :previewing(:proposal(_)) or @notice is not none

  if @day().conflicts.is_empty() {
    return @tell("There are no conflicts, so no waits are needed.")
  }

  found = search.propose(@day(), @focus.train) else return @warn(
    "The search found no waits that clear a conflict without causing another. Try moving a train, or a longer loop."
  )

  @show_preview(Preview.of_proposal(found))
}

pub fn App.ask_for_path(edit self) {
  if @train() is some(train) { @mode = :filling_in(form.for_path(train)) }
}

fn App.find_paths(edit self, limits: Limits) {
  // It changes nothing yet, and it either shows a path or says that there's none.
  claim @history == old @history
  claim @mode is :previewing(:paths(_)) or @notice is not none

  runs = pathfinder.offers(@day(), @focus.train, limits)
  if runs.is_empty() {
    return @warn(
      "There's no path for {@day().plan.trains[@focus.train].name}. Try other starts, or more waiting."
    )
  }

  @show_preview(Preview.of_paths(@day(), @focus.train, limits, runs))
}

// Brings the preview's selected wait, or its path, into sight.
fn App.show_preview(edit self, take preview: Preview) {
  @focus = preview.focus_from(@focus)
  @mode = :previewing(preview)
  @select_train(@focus.train)
}

pub fn App.step_preview(edit self, step: Step) {
  preview = @preview() else return
  @show_preview(preview.stepped(@history.present.value, step))
}

pub fn App.accept_preview(edit self) {
  // The plan becomes the one that was previewed, and one undo takes all of that back.
  claim match old @mode {
    :previewing(:proposal(shown)) =>
      is_one_change(old @history, @history, shown.proposal.after.plan)
    :previewing(:paths(shown)) => is_one_change(old @history, @history, shown.path.after.plan)
    else => @history == old @history
  }

  :previewing(preview) = replace(edit @mode, :charting) else return
  if preview is :paths(offered) and preview.after().plan == @history.present.plan {
    return @tell("{offered.run().name} is already on that path.")
  }

  @change(preview.after().plan, "accept {preview.label()}")
  @tell("Accepted {preview.label()}. Press u to undo.")
}

pub fn App.discard_preview(edit self) {
  :previewing(preview) = replace(edit @mode, :charting) else return

  // A path may have been hours away, so the chart goes back to the train.
  if preview is :paths(_) { @follow_train() }
}
