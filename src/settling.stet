// What the writer has said that her numbers mean, and the document as it reads with that. The
// settled document has the original's bytes, and differs in what its slots stand for.
import ./document { Document, Section }
import ./outline { SectionId }
import ./passage { NumberId, Passage, Reference, Role, Slot }

type Answer = means(Reference) | not_ours

pub type Choices { answers: Map<NumberId, Answer> = Map() }

pub Choices is Equal

pub fn Choices.new() -> Choices { Choices {} }

// Takes a doubtful number for a reference to the section that it may mean.
pub fn Choices.confirm(edit self, id: NumberId, target: SectionId) {
  @answers[id] = :means(Reference { target, origin: :confirmed })
}

pub fn Choices.point(edit self, id: NumberId, target: SectionId) {
  @answers[id] = :means(Reference { target, origin: :chosen })
}

pub fn Choices.dismiss(edit self, id: NumberId) { @answers[id] = :not_ours }

pub fn Choices.applied_to(self, original: Frozen<Document>) -> Frozen<Document> {
  if @answers.is_empty() { return original }
  Frozen.of(Document {
    ..original.value,
    front: @passage(original.front),
    sections: original.sections.map(section => Section {
      ..section,
      passage: @passage(section.passage),
    }),
    back: @passage(original.back),
  })
}

fn Choices.passage(self, passage: Passage) -> Passage {
  Passage { ..passage, slots: passage.slots.map(slot => Slot { ..slot, role: @role(slot) }) }
}

fn Choices.role(self, slot: Slot) -> Role {
  match @answers.get(slot.id) {
    some(:means(reference)) => :reference(reference)
    some(:not_ours) => :dismissed
    none => slot.role
  }
}
