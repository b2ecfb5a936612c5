festival "Green Fields"

network switches vlan=99 gateway=router management
network payments vlan=20 gateway=router
network office   vlan=40 gateway=router
network stage    vlan=30 gateway=sound-desk

model core-24 budget=370
  ports Gi1/0/1-24 poe=30
  ports Gi1/0/25-28 fiber
model edge-8 budget=67
  ports Gi1/0/1-8 poe=30
  ports Gi1/0/9-10 fiber

kind router network=switches tagged=payments,office
kind reader network=payments poe=7 card-reader
kind phone  network=office poe=7
kind laptop network=office
kind wifi   network=switches tagged=office poe=30
kind audio  network=stage

tent production title="Production Office"
  switch core model=core-24
  device router kind=router port=Gi1/0/1
  device office-phone kind=phone count=3
  device office-laptop kind=laptop count=2

tent stage title="Main Stage"
  switch stage model=edge-8
  device stage-box kind=audio count=2
  device stage-wifi kind=wifi

tent foh title="Front of House"
  switch foh model=edge-8
  device sound-desk kind=audio

tent bar title="Main Bar"
  switch bar-1 model=edge-8
  switch bar-2 model=edge-8
  device bar-reader kind=reader count=10
  device bar-wifi kind=wifi

tent gate title="North Gate"
  switch gate model=edge-8
  device gate-reader kind=reader count=2

# A ring through the office, the stage and the bar.
cable F1 from=core  to=stage fiber
cable F2 from=stage to=bar-1 fiber
cable P3 from=bar-1 to=bar-2
cable F4 from=bar-2 to=core  fiber

# Two cables to front of house, but only one to the gate.
cable C5 from=stage to=foh
cable C6 from=stage to=foh
cable F7 from=core  to=gate fiber
