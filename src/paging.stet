// Every list is sent in pages of the same shape.
import json { Json }
import server/http
import server/store

pub type PageSize = Int where 1 <= it <= 1_000

// `from` is the previous page's `next`.
pub data Wanted is http.Query { from: Text = "", limit: PageSize = 100 }

pub data Page<Item: Owned> { items: List<Item>, next: Text? }
pub Page<Item: Json + Owned> is Json { writes_null = true }

pub fn page_of<Item: Owned>(take page: store.Page<Item>) -> Page<Item> {
  Page { items: take page.items, next: take page.next }
}
