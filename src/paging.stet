// The query string of a list that's sent in pages.
import server/http

pub type PageSize = Int where 1 <= it <= 200

// `from` is the previous page's `next`.
pub data PageWanted { from: Text = "", limit: PageSize = 50 }
pub PageWanted is http.Query
