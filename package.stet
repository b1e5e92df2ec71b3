stet 56 sha384:658c0ceddce032c2ec93ad0d6c2df790ca35b82e3f3ce2910de0543e517042ed50e513aa28f6096ac7d51be6bb79e9c1

// The sites that the page may load from or send to. It checks each address against this as it runs (stet doc NEEDS, Pages).
limits site
  may connect to self
  only site/src/logbook/, site/src/bench may use Storage
  only site/src/logbook/flights may use Storage.set_file
  only site/src/logbook, site/src/logbook/ may use site/src/logbook/
  only site/src/workshop/dealer may use site/src/workshop/workpiece.put_on_the_bench

ui site/
