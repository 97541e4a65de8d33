// Lists that can grow without limit are sent a page at a time.
import json { Json }

pub type PageSize = Int where 1 <= it <= 200

// `next` is the `from` of the following page, and is left out of the last one.
pub data Page<T> { items: List<T>, next: Text? }
pub Page<T: Json> is Json
