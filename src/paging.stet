// How a long list is asked for and sent.
import json { Json }
import server/http

pub type PageSize = Int where 1 <= it <= 1_000

// `from` is the previous page's `next`.
pub data Paging is http.Query { from: Text = "", limit: PageSize = 100 }

pub data Page<T> { items: List<T>, next: Text? }
pub Page<T: Json> is Json { writes_null = true }
