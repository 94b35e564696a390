// Wiring lists that several modules' tests use.
import ./helpers { read_car }
import ./wiring { Wiring }

pub const trainer_list: Str = embed "../examples/trainer.txt"

pub fn trainer() -> Wiring { read_car(trainer_list) }

// A resistor ahead of a motor, and a sender behind a gauge.
pub const blower_and_gauge = """
  battery B
  ground G1
  ground G2
  fuse F1 "Heater and horn" 25A
  fuse F2 "Gauges" 5A
  switch S1 "Blower switch" off: slow: C-L fast: C-H
  load R1 "Blower resistor" resistor series
  load M1 "Blower motor" motor
  switch S2 "Horn button"
  load H1 "Horn" horn
  load P1 "Fuel gauge"
  load B1 "Fuel sender" resistor series
  wire B.+ F1.1
  wire F1.2 S1.C
  wire S1.L R1.1
  wire R1.2 M1.1
  wire S1.H M1.1
  wire M1.2 G1
  wire F1.2 S2.1
  wire S2.2 H1.1
  wire H1.2 G2
  wire B.+ F2.1
  wire F2.2 P1.1
  wire P1.2 B1.1
  wire B1.2 G2
  """

// K1 goes around the ballast, but it's on only in start, when the key feeds the wipers directly.
pub const starter_relay_ignition = """
  battery B
  ground G1 "Engine"
  ground G2 "Bulkhead"
  fuse F2 "Wipers" 15A
  fuse F3 "Start bypass" 10A
  switch S1 "Ignition switch" off: run: 30-15 start: 30-15 30-50
  relay K1 "Starter relay"
  load R1 "Ballast resistor" resistor series
  load T1 "Ignition coil"
  switch S2 "Wiper switch"
  load M1 "Wiper motor" motor
  wire B.+ S1.30
  wire S1.15 R1.1
  wire R1.2 T1.1
  wire T1.2 G1
  wire S1.50 K1.86
  wire K1.85 G1
  wire B.+ F3.1
  wire F3.2 K1.30
  wire K1.87 T1.1
  wire S1.15 F2.1
  wire F2.2 S2.1
  wire S2.2 M1.1
  wire M1.2 G2
  """

pub const winch = """
  battery B
  ground G1
  switch S1 "Selector" off: arm: C-A work: C-W
  switch S2 "Stop button" released: 1-2 pressed:
  relay K1 "Holding relay" coil: 86-85 on: 30-87 13-14
  load M1 "Winch motor" motor
  wire B.- G1
  wire B.+ S1.C
  wire S1.A K1.86
  wire B.+ K1.13
  wire K1.14 K1.86
  wire K1.85 S2.1
  wire S2.2 G1
  wire S1.W K1.30
  wire K1.87 M1.1
  wire M1.2 B.-
  """

pub const buzzer = """
  battery B
  ground G1
  switch S1 "Warning switch"
  relay K1 "Interrupter"
  load E1 "Warning lamp" lamp
  wire B.+ S1.1
  wire S1.2 K1.30
  wire K1.87a K1.86
  wire K1.85 G1
  wire K1.87 E1.1
  wire E1.2 G1
  """

pub const horn_and_fog = """
  battery B
  ground G0 "Battery tray"
  ground G1 "Left wing"
  ground G2 "Dash"
  fuse F1 "Horn and fog lamp" 20A
  fuse F2 "Controls" 7.5A
  switch S1 "Ignition switch" off: run: 30-15 start: 30-15 30-50
  switch S2 "Horn button" released: pressed: 1-2
  relay K1 "Horn relay"
  load H1 "Horn" horn
  switch S3 "Fog switch"
  load E1 "Fog lamp" lamp
  wire B.- G0
  wire B.+ F1.1
  wire F1.2 K1.30
  wire K1.87 H1.1
  wire H1.2 G1
  wire B.+ S1.30
  wire S1.15 F2.1
  wire F2.2 K1.86
  wire K1.85 S2.1
  wire S2.2 G2
  wire F1.2 S3.1
  wire S3.2 E1.1
  wire E1.2 G1
  """

// If G3 is lifted, one lamp's current finds its way to ground through the others.
pub const rear_lamps = """
  battery B
  ground G1 "Front"
  ground G3 "Rear"
  fuse F1 "Brake lamp" 10A
  fuse F2 "Side lamps" 5A
  switch S1 "Brake switch"
  switch S2 "Light switch"
  splice X58
  load E1 "Brake lamp" lamp
  load E2 "Tail lamp" lamp
  load E3 "Front side lamp" lamp
  wire B.+ F1.1
  wire F1.2 S1.1
  wire S1.2 E1.1
  wire E1.2 G3
  wire B.+ F2.1
  wire F2.2 S2.1
  wire S2.2 X58
  wire X58 E2.1
  wire E2.2 G3
  wire X58 E3.1
  wire E3.2 G1
  """

// The main beam and the fan each have two feeds, and the fan's relay has two switches.
pub const beam_and_fan = """
  battery B
  ground G1 "Left wing"
  ground G2 "Dash"
  fuse F1 "Lighting" 20A
  fuse F2 "Flasher" 10A
  switch S1 "Light switch"
  switch S2 "Flasher" released: pulled: 1-2
  load E1 "Main beam" lamp
  fuse F3 "Fan" 30A
  relay K1 "Fan relay"
  switch S3 "Thermostat"
  switch S4 "Air conditioning switch"
  switch S5 "Slow speed switch"
  load R1 "Fan resistor" resistor series
  load M1 "Fan motor" motor
  wire B.+ F1.1
  wire F1.2 S1.1
  wire S1.2 E1.1
  wire B.+ F2.1
  wire F2.2 S2.1
  wire S2.2 E1.1
  wire E1.2 G1
  wire B.+ F3.1
  wire F3.2 K1.30
  wire K1.87 M1.1
  wire F3.2 S5.1
  wire S5.2 R1.1
  wire R1.2 M1.1
  wire M1.2 G1
  wire F3.2 K1.86
  wire K1.85 S3.1
  wire S3.1 S4.1
  wire S3.2 G2
  wire S4.2 G2
  """

// F9 keeps the clock alive while the isolator is off.
pub const isolator = """
  battery B
  ground G
  switch S0 "Battery isolator"
  fuse F9 "Keep-alive" 3A
  switch S1 "Starter button"
  load M1 "Starter motor" motor
  load A1 "Clock"
  wire B.+ S0.1
  wire B.+ F9.1
  wire F9.2 S0.2
  wire S0.2 S1.1
  wire S1.2 M1.1
  wire M1.2 G
  wire S0.2 A1.1
  wire A1.2 G
  """

// The radio returns to the battery's clamp, and only the lamp through the body.
pub const negative_clamp = """
  battery B
  splice XN "Negative clamp"
  ground G1 "Body"
  load E1 "Lamp" lamp
  load A1 "Radio"
  wire B.- XN
  wire XN G1
  wire B.+ E1.1
  wire E1.2 G1
  wire B.+ A1.1
  wire A1.2 XN
  """
