# Notes

## Rules that must always hold
1. Times are exact. Nothing is rounded and nothing overflows, however long the timeline is.
2. Consecutive parts meet exactly, and an instant on their boundary belongs to the later one.
3. Asking about an instant or a window gives just what the full event list has there.
4. A question never expands a repeat: the billionth pass is found as quickly as the first.
5. Reversing a timeline twice gives the same events as before.
6. Flexible gaps fill the available time exactly, and nothing else is stretched or squeezed.
