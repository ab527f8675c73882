// The copy of a book that's left with the shop.

import markup
import ./books { Book }
import ./pages { Table }

const introduction: Html = """
  Every discount is already included. Find the date of your order and how many cases of the product
  it has: that price applies to each of them. Both ends of a range are included.
  """

pub fn page(book: Book) -> Html {
  claim pages.ends_with_table(result, table_of(book))

  pages.page("Price book", book, introduction, "", table_of(book))
}

pub fn table_of(book: Book) -> Table {
  claim result.size == book.entries.size
  claim every at, entry in book.entries { result[at] == pages.rows_of(entry).map(row => row.cells) }

  book.entries.map(entry => pages.rows_of(entry).map(row => row.cells))
}
