import test_tabs { BrowserTab, css }
import unicode
import server/scenarios { wait }
import ./helpers { carpet_of, logging, march, open_workshop, weaving }
import ./main { play }
import ./order { Contact, Customer, CustomerName }

with scenarios, test_tabs

test "an order's screen has its progress, its dates and its log, and only the desk's has its customer" {
  play(() => {
    (shop, wes) = weaving()
    wait(24h)
    wes.send(logging(101, march(1), 10))
    wes.send(logging(101, march(2), 25))
    (office, floor) = (shop.desk.open_tab("/orders/101"), wes.open_tab("/orders/101"))
    expect office.texts(css(".stats dd")) == [
      "34,000",
      "of 48,000",
      "29%",
      "35 of 120 rows woven",
      "Mar 9, 2027",
      "2 days before its promise",
    ]
    facts: List<Text> = ["Thu, Mar 11, 2027", "Walnut", "300 cm wide, 120 rows of 400 knots"]
    expect floor.texts(css(".facts dd")) == facts
    expect office.texts(css(".facts dd")) == ["Mrs Okafor · 555 0142"] + facts
    expect office.texts(css("tbody td"))
      == ["Mar 2, 2027", "wes", "25", "10,000", "Mar 1, 2027", "wes", "10", "4,000"]

    floor.visit("/orders/102")
    expect floor.texts(css(".facts dd"))[1] == "Walnut, behind 1 carpet"
    floor.visit("/orders/103")
    expect floor.is_visible("There's no order 103.")
  })
}

test "a finished carpet is dated by its last logged day, and compared with its promise" {
  play(() => {
    (shop, wes) = weaving()
    wait(24h * 14)
    wes.send(logging(101, march(12), 60))
    wes.send(logging(101, march(10), 60))
    tab = shop.desk.open_tab("/orders/101")
    expect tab.texts(css(".badge")) == ["Finished", "Late"]
    expect tab.texts(css(".stats dd"))[4..] == ["Mar 12, 2027", "1 day after its promise"]
  })
}

test "the order book lists the newest first, and finds a carpet by its name or its loom" {
  play(() => {
    (shop, wes) = weaving()
    shop.place(shop.poplar, "Runner", carpet_of(80, 200, 100))
    wes.send(logging(101, march(1), 30))
    tab = shop.desk.open_tab("/orders")
    expect tab.texts(css(".row-link")) == ["Runner", "Kilim", "Heriz"]
    tab.type(css("input[type=search]"), "poplar")
    expect tab.texts(css(".row-link")) == ["Runner"]
    tab.type(css("input[type=search]"), "heriz")
    expect tab.texts(css("tbody td")) == [
      "Heriz", "101", "Mrs Okafor", "Walnut", "Weaving", "48,000", "25%", "Mar 8, 2027",
      "Mar 11, 2027",
    ]
    expect wes.send(Server.order_book.list()) fails e and e.kind is :forbidden
  })
}

test "an empty order book says so" {
  play(() => {
    expect open_workshop().desk.open_tab("/orders").is_visible("No orders have been placed yet.")
  })
}

// The number's groups of digits as they're drawn: line by line, from left to right.
fn groups_drawn(tab: BrowserTab) -> List<Text> {
  (groups, boxes) = (tab.texts(css(".digits")), tab.bounding_boxes(css(".digits")))
  List
    .filled_by(groups.size, i => i)
    .sorted_by(i => (boxes[i].y.round(), boxes[i].x))
    .map(i => copy groups[i])
}

test "a phone number is drawn from left to right beside a Persian name, and is kept as it was typed" {
  set_time_limit(2m)
  play(() => {
    (contact, groups) = each(
      (Contact("0912 345 6789"), "0912|345|6789"),
      ("+98 912-345-6789", "+98|912|345|6789"),
      ("۰۹۱۲ ۳۴۵ ۶۷۸۹", "۰۹۱۲|۳۴۵|۶۷۸۹"),
    )

    shop = open_workshop()
    customer = Customer { name: "علی رضایی", contact }
    shop.place(shop.walnut, "Heriz", carpet_of(100, 400, 1), march(31), customer: customer)
    tab = shop.desk.open_tab("/orders/101")
    for width in [1_200, 360] {
      tab.resize(width, 900)
      expect groups_drawn(tab).join("|") == groups
    }

    expect tab.texts(css(".facts dd"))[0] == "علی رضایی · {contact}"
    tab.click("More")
    tab.click("Edit the details")
    expect tab.value("Customer") == "علی رضایی" and tab.value("Phone or email") == contact
  })
}

// Pasted text may bring a mark that sets its direction, and never ends it.
const customers: List<CustomerName> = [
  "Mrs Okafor",
  "علی رضایی",
  "דוד לוי",
  "فرش ۱۲",
  "\u{202b}Ali",
]

// Arabic's own digits are drawn backward even among Latin letters, unlike Persian's.
const contacts: List<Contact> = [
  "+98 (21) 555-0142",
  "٠٩١٢ ٣٤٥ ٦٧٨٩",
  "تلفن همراه:0912 345 6789",
  "\u{202b}+۹۸ ۹۱۲ ۳۴۵",
  "12.ali@163.com",
]

test "whatever the scripts of a name and a contact, its digits are drawn in the order they were typed" {
  set_time_limit(2m)
  play(() => {
    shop = open_workshop()
    tab = shop.desk.open_tab("/")
    for name in customers {
      for contact in contacts {
        (carpet, customer) = (carpet_of(100, 400, 1), Customer { name, contact })
        number = shop.place(shop.walnut, "Heriz", carpet, march(31), customer: customer)
        tab.visit("/orders/{number}")
        typed = contact.chars.filter(c => c == '+' or unicode.is_digit(c)).map(c => "{c}").join("")
        expect groups_drawn(tab).join("") == typed
      }
    }
  })
}
