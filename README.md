# Hospital Oxygen Plant

A simulated oxygen plant, for testing a dashboard against bad days. Callers poll it over UDP while
they change the wards' demand and cut the power.
