.no-quote { overflow-wrap: anywhere; }
