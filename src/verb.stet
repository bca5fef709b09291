// What a mark can do to a phrase that's already on the slide.

// What a verb can cost a phrase.
pub type Loss = nothing | dimmed | hidden

// A verb names a phrase. Its family is that phrase with its points, and the others are all the rest
// but its ancestors, which never lose anything.
pub table Verb | for_family: Loss | for_others: Loss {
  show         | :nothing         | :nothing
  dim          | :dimmed          | :nothing
  hide         | :hidden          | :nothing
  only         | :nothing         | :hidden
}

pub fn Verb.can_hide(self) -> Bool { @for_family is :hidden or @for_others is :hidden }
