# A small made-up car, with the circuits that an apprentice meets first.
vehicle "Trainer hatchback"

battery BAT "12 V battery"
ground G100 "Battery tray"
ground G101 "Left front wing"
ground G102 "Engine block"
ground G201 "Behind the dash"
wire BAT.- G100 BK 25

# Power distribution
fuse F0 "Main fuse" 80A
splice X1
switch S1 "Ignition switch" off: run: 30-15 start: 30-15 30-50
splice X15
wire BAT.+ F0.1 RD 16
wire F0.2 X1 RD 10
wire X1 S1.30 RD 4
wire S1.15 X15 BK/YE 2.5

# Horns
fuse F1 "Horn and fog lamps" 20A
fuse F2 "Controls" 7.5A
relay K1 "Horn relay"
switch S2 "Horn button" released: pressed: 1-2
load H1 "Horn, high tone" horn
load H2 "Horn, low tone" horn
wire X1 F1.1 RD 2.5
wire F1.2 K1.30 RD/WH 2.5
wire K1.87 H1.1 VT 1.5
wire K1.87 H2.1 VT 1.5
wire H1.2 G101 BN 1.5
wire H2.2 G101 BN 1.5
wire X15 F2.1 BK/YE 1.5
wire F2.2 K1.86 GN 0.5
wire K1.85 S2.1 BN/BU 0.5
wire S2.2 G201 BN 0.5

# Fog lamps, which work only with the lights on
relay K2 "Fog lamp relay"
switch S3 "Fog lamp switch"
load E1 "Fog lamp, left" lamp
load E2 "Fog lamp, right" lamp
wire F1.2 K2.30 RD/WH 2.5
wire K2.87 E1.1 WH/YE 1.5
wire K2.87 E2.1 WH/YE 1.5
wire E1.2 G101 BN 1.5
wire E2.2 G101 BN 1.5
wire S4.58 S3.1 GY 0.5
wire S3.2 K2.86 GY/YE 0.5
wire K2.85 G201 BN 0.5

# Headlamps. The flasher feeds the main beam through a fuse of its own.
fuse F3 "Lighting" 20A
fuse F4 "Flasher" 10A
switch S4 "Light switch" off: side: 30-58 head: 30-58 30-56
switch S5 "Dip switch" dip: 56-56b main: 56-56a
switch S6 "Flasher" released: pulled: 1-2
load E3 "Headlamp, dipped beam" lamp
load E4 "Headlamp, main beam" lamp
wire X1 F3.1 RD 2.5
wire F3.2 S4.30 RD/YE 2.5
wire S4.56 S5.56 WH/BK 2.5
wire S5.56b E3.1 YE 1.5
wire S5.56a E4.1 WH 1.5
wire X1 F4.1 RD 1.5
wire F4.2 S6.1 RD/GN 1.5
wire S6.2 E4.1 WH 1.5
wire E3.2 G101 BN 1.5
wire E4.2 G101 BN 1.5

# Starter. The inhibitor relay works the starter relay, which works the motor.
relay K3 "Starter relay"
relay K4 "Inhibitor relay"
switch S7 "Clutch switch" up: down: 1-2
load M1 "Starter motor" motor
wire BAT.+ K3.30 RD 25
wire K3.87 M1.1 RD 25
wire M1.2 G102 BK 25
wire S1.50 K4.30 RD/BK 2.5
wire K4.87 K3.86 RD/BK 2.5
wire K3.85 G102 BN 2.5
wire F2.2 K4.86 GN 0.5
wire K4.85 S7.1 BN/WH 0.5
wire S7.2 G201 BN 0.5

# Heater blower, slowed by a resistor
fuse F5 "Blower" 25A
switch S8 "Blower switch" off: slow: C-L fast: C-H
load R1 "Blower resistor" resistor series
load M2 "Blower motor" motor
wire X15 F5.1 BK/YE 2.5
wire F5.2 S8.C BK/RD 2.5
wire S8.L R1.1 YE 1.5
wire R1.2 M2.1 OG 1.5
wire S8.H M2.1 OG/BK 2.5
wire M2.2 G201 BN 2.5

# Window, reversed by two changeover relays
fuse F6 "Window" 30A
relay K5 "Window up relay"
relay K6 "Window down relay"
switch S9 "Window switch" rest: up: C-U down: C-D
load M3 "Window motor" motor
wire X1 F6.1 RD 4
wire F6.2 K5.87 RD/BU 2.5
wire F6.2 K6.87 RD/BU 2.5
wire K5.30 M3.1 BU 2.5
wire K6.30 M3.2 GN 2.5
wire K5.87a G201 BN 2.5
wire K6.87a G201 BN 2.5
wire F2.2 S9.C GN 0.5
wire S9.U K5.86 BU/WH 0.5
wire S9.D K6.86 GN/WH 0.5
wire K5.85 G201 BN 0.5
wire K6.85 G201 BN 0.5
