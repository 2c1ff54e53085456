                               ┌─ MN-101 Khar
              ┌─ MN-203 Baatar ┤
              │                └─ MN-104 Shar
MN-302 Tsetseg┤
              └─ MN-202 Saran
