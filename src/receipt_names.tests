// A computer opens a file by the ending of its name, which whoever hands in a receipt chooses.
import calls
import test_tabs
import unicode
import server/scenarios { Reply, TestClient }
import ./expenses
import ./helpers { accept, open_books, purchase, seen_by, take_back, Union }
import ./history
import ./kept_receipts { offered }
import ./main { play }
import ./receipts { ReceiptUpload, pdf, png_start }

fn hand_in_file(person: TestClient, name: Str, bytes: [u8]) -> Text {
  receipt: ReceiptUpload = calls.Upload {
    client_file_name: name,
    client_content_type: "text/html",
    bytes,
  }

  person.send(Server.expenses.hand_in(purchase("2026-02-01", 1_000, "Nails"), receipt))
}

// The name that a browser saves it under, which drops any dots and spaces at its ends.
fn name_of(download: Reply) -> Text {
  header = download.header("content-disposition")
  sent = header.cut_text("filename*=UTF-8''").1?.percent_decode() else panic("it has no name")
  unicode.trim_where(sent, letter => letter == '.' or letter.is_space())
}

test "a PDF comes with its own bytes, under a name that ends in .pdf" with scenarios {
  play(() => {
    Union { ada, obi, ngozi, .. } = open_books()
    names: [(Text, Text)] = [
      ("receipt.html", "receipt.html.pdf"),
      ("receipt.pdf.bat", "receipt.pdf.bat.pdf"),
      ("scan", "scan.pdf"),
      ("Cement.pdf", "Cement.pdf"),
      ("Cement March.PDF", "Cement March.PDF"),
      ("a".repeat(251) + ".bat", "a".repeat(236) + ".pdf"),
      ("a".repeat(251) + ".pdf", "a".repeat(251) + ".pdf"),
    ]

    for (given, expected) in names {
      id = hand_in_file(obi, given, pdf(given).bytes)
      accept(ada, id)
      download = ngozi.get("/receipts/{id}")
      expect (name_of(download), download.bytes()) == (expected, pdf(given).bytes)
    }

    picture = hand_in_file(obi, "r.html", png_start)
    accept(ada, picture)
    expect name_of(ngozi.get("/receipts/{picture}")) == "r.html.png"
  })
}

test "a receipt whose name is only an ending keeps that as one" with scenarios {
  play(() => {
    obi = open_books().obi
    (ending, bytes) = each((".pdf", pdf("").bytes), (".png", png_start))
    for name in [copy ending, " .{ending}", "..", "{".".repeat(250)}x.bat"] {
      expect name_of(obi.get("/receipts/{hand_in_file(obi, name, bytes)}")).ends_with(ending)
    }
  })
}

test "a PDF has that ending while it waits, and in the history" with scenarios, test_tabs {
  play(() => {
    Union { ada, obi, ngozi, .. } = open_books()
    id = hand_in_file(obi, "receipt.html", pdf("<script>alert(1)</script>").bytes)
    expect name_of(ada.get("/receipts/{id}")) == "receipt.html.pdf"

    accept(ada, id)
    take_back(ada, id)
    obi.send(Server.expenses.withdraw(seen_by(obi, id)))
    expect offered(ngozi).map(it => name_of(ngozi.get(it))) == ["receipt.html.pdf"]
  })
}

// The endings that suit each kind of file, and how such a file begins.
fn kinds() -> List<(List<Text>, List<u8>)> {
  [
    (["pdf"], pdf("<script>alert(1)</script>").bytes),
    (["png"], png_start),
    (["jpg", "jpeg"], [0xff, 0xd8, 0xff, 0xe0, 0, 16, 'J', 'F', 'I', 'F', 0]),
    (["gif"], concat(["GIF89a<script>alert(1)</script>"])),
    (["webp"], concat(["RIFF0000WEBPVP8 <script>alert(1)</script>"])),
  ]
}

// Each long piece brings a name close to 255 characters or bytes, where something may cut it.
table NamePiece | text: Str  | times: Size {
  word          | "scan"     | 1
  pdf           | ".pdf"     | 1
  capitals      | ".PdF"     | 1
  no_dot        | "pdf"      | 1
  png           | ".png"     | 1
  html          | ".html"    | 1
  bat           | ".bat"     | 1
  dot           | "."        | 1
  space         | " "        | 1
  punctuation   | "\";/:"    | 1
  override      | "\u{202e}" | 1
  long          | "a"        | 247
  long_in_bytes | "ọ"        | 82
}

test "whatever a receipt is called, it comes as it was, under the ending of its own kind" (
  first: NamePiece,
  rest: List<NamePiece>,
) with scenarios {
  set_time_limit(2m)
  play(() => {
    Union { ada, obi, ngozi, .. } = open_books()
    name = ([first] + rest[..min(rest.size, 5)]).map(it => it.text.repeat(it.times)).join("")
    for (endings, bytes) in kinds() {
      id = hand_in_file(obi, name, bytes)
      accept(ada, id)
      accepted = ngozi.get("/receipts/{id}")
      take_back(ada, id)
      line = copy ngozi.send(Server.history.recent(1)).lines[0]
      for download in [accepted, ngozi.get("/receipts/{id}/{line.id}")] {
        ending = name_of(download).cut_last('.').1?.lower_ascii() else ""
        expect endings.has(ending) and download.bytes() == bytes
      }
    }
  })
}
