import ./driver { Driver, company, down, escape, left, screen_after }

test "a search goes to its match, even in a folded team" {
  expect screen_after(left + "/pack\r").contains("Cy · Packer [o1] · budget 100")
  expect screen_after("/head" + down + "\r").contains("Sales Head [sales] · budget")
}

test "case, accents and the order of the words don't matter" {
  var driver = Driver.new(company + "\ns2,Seller,sales,Renée,1")
  expect driver.press("/SELL renee\r").contains("Renée · Seller [s2] · budget")
}

test "a search finds a destination, and then finds people where they've moved to" {
  screen = screen_after("/cy\rp/vacant\r\r/cy")
  expect screen.contains("Cy · Sales Head [sales]") and not screen.contains("Packer [o1]")
}

test "Enter does nothing if nothing matches, and Esc closes the search" {
  expect screen_after("/zzz\r").contains("Find")
  expect not screen_after("/zzz" + escape).contains("Find")
}
