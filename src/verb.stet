// What a mark can do to a phrase that's already on the slide.

pub type Verb = show | dim | hide | only
