# Prescription Quantity Calculator
An HTTP service that turns dosing directions into a schedule, a quantity and the packs to dispense.
