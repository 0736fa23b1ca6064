// The page's state: which market the shopper is at, and how far the day has got.
import locale
import router
import ./day { Day }
import ./market { MarketNumber, market_on }

pub var day = Day(linked_market() else todays_market())

fn linked_market() -> MarketNumber? { MarketNumber.of(try router.query("market")?.to_int()) }

fn todays_market() -> MarketNumber { locale.local_date(Clock.now()).map(market_on) else 1 }
