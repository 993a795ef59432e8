// Every list is sent a page at a time.
import json { Json }
import server/http

pub type PageSize = Int where 1 <= it <= 200

// `from` is the `next` of the page before.
pub data Paging is http.Query { from: Text = "", limit: PageSize = 50 }

pub data PageJson<T> { results: List<T>, next: Text? }
pub PageJson<T: Json> is Json { writes_null = true }
