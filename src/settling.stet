// What the writer has said that her numbers mean, and the document as it reads with that. The
// settled document has the original's bytes, and differs in what its slots stand for.
import ./document { Document, Section }
import ./outline { SectionId }
import ./passage { NumberId, Passage, Reference, Role, Slot }

type Answer = means(Reference) | not_ours

pub type Choices { answers: Map<NumberId, Answer> = Map() }

pub Choices is Equal

pub fn Choices.new() -> Choices { Choices {} }

// Takes a doubtful number for a reference to the section that it may mean.
pub fn Choices.confirm(edit self, id: NumberId, target: SectionId) {
  @answers[id] = :means(Reference { target, origin: :confirmed })
}

pub fn Choices.point(edit self, id: NumberId, target: SectionId) {
  @answers[id] = :means(Reference { target, origin: :chosen })
}

pub fn Choices.dismiss(edit self, id: NumberId) { @answers[id] = :not_ours }

pub fn Choices.applied_to(self, original: Frozen<Document>) -> Frozen<Document> {
  if @answers.is_empty() { return original }
  index = original.index.with_roles(number => @role(number.id, number.role))
  has_suffixes = index.has_settled_heading()
  Frozen.of(Document {
    ..original.value,
    front: @passage(original.front, has_suffixes),
    sections: original.sections.map(section => Section {
      ..section,
      passage: @passage(section.passage, has_suffixes),
    }),
    back: @passage(original.back, has_suffixes),
    index,
  })
}

fn Choices.passage(self, passage: Passage, has_suffixes: Bool) -> Passage {
  var slots = passage.slots.map(slot => Slot { ..slot, role: @role(slot.id, slot.role) })
  for link in passage.heading_links {
    if has_suffixes and link.target.repeats is not none {
      slots.push(Slot { span: link.suffix, line: link.line, role: :suffix(link.target.anchor) })
    }
  }

  slots.sort_by_int(slot => slot.span.start)
  Passage { ..passage, slots }
}

fn Choices.role(self, id: NumberId, was: Role) -> Role {
  match (@answers.get(id), was) {
    (some(:means(reference)), :anchor(_, label) | :echo(label)) => :anchor(reference, label)
    (some(:means(reference)), _) => :reference(reference)
    (some(:not_ours), _) => :dismissed
    (none, _) => was
  }
}
