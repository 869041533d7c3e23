// The classes and trucks that the scenes send.

// ## Classes, as CLASSES lists them

pub const rigid = "rigid spacings=3000-6000 gross=18000 axle=11500"

pub const semi =
  "semi spacings=3000-4000,5000-7000,1200-1500,1200-1500 gross=40000 axle=11500 tridem=24000"

pub const semi5 = "semi5 spacings=3000-4200,4500-8000,1000-2100,1000-2100 gross=40000 axle=11500 "
  + "tandem=18000 tridem=24000"

// ## Trucks, as whole requests

// It passes as a rigid. It's weighed 13.5 s after it sets off, and is gone 5.88 s after that.
pub const good_truck = "TRUCK OK-1 tare=7000 cargo=9000 axles=6000,10000 spacings=4000 speed=3.6"

// It's like that one, but its axles' loads can be told from that one's.
pub const other_truck = "TRUCK OK-2 tare=7000 cargo=9000 axles=6100,9900 spacings=4000 speed=3.6"

// It passes as a semi5, and is just at the gross and tridem limits.
pub fn lawful(plate: Str) -> Text {
  five_axles(plate, "cargo=26000 axles=6000,10000,8000,8000,8000")
}

// It declares its true weight, but as a semi5 it's 2,000 kg over in all, and 3,000 on its tridem.
pub fn heavy(plate: Str) -> Text {
  five_axles(plate, "cargo=28000 axles=6000,9000,9000,9000,9000")
}

fn five_axles(plate: Str, load: Str) -> Text {
  "TRUCK {plate} tare=14000 spacings=3600,5700,1310,1310 speed=5 {load}"
}
