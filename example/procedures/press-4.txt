Press 4: die change

1. Tell the operator, and stop the program.
2. Lock out the Main Disconnect.
3. Isolate the shop
   air, and bleed the accumulator.
4. Block the ram.
5. Verify zero volts at the motor terminals, and 0 bar on the air gauge.
6. Remove the front guard.
7. Confirm that the accumulator reads 0 bar.
8. Replace the die.
