// A made-up member, so that a first visit has something to show.
import ./club { Club }
import ./fitting { Fitting }
import ./measurements { Measurements, Shot, Yards }

pub fn measured(driver: Yards = 225, iron: Yards = 150, wedge: Yards = 118) -> Measurements {
  Measurements.of(
    Shot { club: Club.stock(:driver_10), yards: driver },
    Shot { club: Club.stock(:cavity_7), yards: iron },
    Shot { club: Club.stock(:cavity_pitching), yards: wedge },
  ) else panic("these are three different clubs")
}

pub fn member() -> Fitting { Fitting("Sample member", measured()) }
