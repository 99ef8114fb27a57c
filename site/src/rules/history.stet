// The steps that Undo can take back, and the revisions that Redo can make again.
import ./book { Revision, Step }

const max_steps = 200

pub type Direction = back | forward

// Only a revision can wait for Redo, so Redo can't delete anyone.
pub type History { done: List<Step> = [], undone: List<Revision> = [] }

pub fn History.new() -> History { History {} }

pub fn History.can_undo(self) -> Bool { not @done.is_empty() }
pub fn History.can_redo(self) -> Bool { not @undone.is_empty() }

pub fn History.record(edit self, step: Step) {
  @undone.clear()
  @done.push(step)
  if @done.size > max_steps { _ = @done.remove(0) }
}

// Makes the revision part of the latest step, if it goes on from there.
pub fn History.extend(edit self, revision: Revision) {
  if @done.last() is some(:revision(last)) and last.after == revision.before {
    @done[@done.size - 1] = :revision(Revision { ..last, after: revision.after })
  } else {
    @record(:revision(revision))
  }
}

// Returns the step that the book has to take back, in order to go that way.
pub fn History.move(edit self, direction: Direction) -> Step? {
  match direction {
    :back => {
      step = try @done.pop()
      match step {
        :revision(revision) => @undone.push(revision)
        :deletion(_, _) => @undone.clear()
      }

      step
    }
    :forward => {
      revision = try @undone.pop()
      @done.push(:revision(revision))
      Step.revision(Revision { before: revision.after, after: revision.before })
    }
  }
}
