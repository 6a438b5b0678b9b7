# Network Path Reflector

A UDP server that stamps the probes it's sent, and pads its replies to order.
