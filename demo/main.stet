// Turns gas bills into daily use, following how cold each day was. It runs twice: once when two
// bills have arrived, and again after a third, when the first figures have been published.

import denton { Period, Series }
import time { Date }

// A bill covers the days since the one before it, up to and including `last_day`.
data Bill { last_day: Date, kilowatt_hours: Int }

const first_day = Date { year: 2027, month: 1, day: 1 }

const bills: List<Bill> = [
  Bill { last_day: Date { year: 2027, month: 1, day: 5 }, kilowatt_hours: 310 },
  Bill { last_day: Date { year: 2027, month: 1, day: 9 }, kilowatt_hours: 335 },
  Bill { last_day: Date { year: 2027, month: 1, day: 12 }, kilowatt_hours: 170 },
]

// Heating degree days, from the first day to the 14th.
const cold: List<F64> = [
  9.5, 10.0, 12.5, 11.0, 9.0, 10.5, 13.0, 14.5, 12.0, 9.0, 7.5, 8.0, 6.5, 7.0,
]

fn daily_use(known_bills: [Bill], days: Int, published: [Int]) -> Series {
  var periods = List<Period>(), billed_days = 0
  for bill in known_bills {
    end = Int(bill.last_day.day_number()) - first_day.day_number() + 1
    periods.push(Period { length: end - billed_days, total: bill.kilowatt_hours })
    billed_days = end
  }

  denton.spread(periods, cold[..days], frozen: published, unfinished: days - billed_days)
}

fn print_series(title: Str, series: Series) {
  // The method says whether the indicator forced a fallback, so show it with the figures.
  Console.print("{title}: {series.method}")
  for day, value in series.values {
    date = first_day.plus_days(day) else never
    Console.print("  {date} {"{value}".pad_start(4)} kWh  {series.statuses[day].name}")
  }
}

fn main() {
  first = daily_use(bills[..2], 11, [])
  print_series("After two bills", first)

  second = daily_use(bills, 14, first.firm_values())
  print_series("After three bills", second)
}
