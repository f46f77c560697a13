# boiler

Lights and supervises a simulated boiler, and turns failed starts into notes for a repairs desk.
