{
  "title": "Getting around town",
  "items": [
    {"heading": "Cars"},
    {"question": {"id": 1, "wording": "Does your household have a car?", "choices": [{"id": 1, "label": "Yes"}, {"id": 2, "label": "No"}], "audience": []}},
    {"question": {"id": 2, "wording": "What does it run on?", "choices": [{"id": 1, "label": "Petrol"}, {"id": 2, "label": "Diesel"}, {"id": 3, "label": "Electricity"}], "audience": [{"conditions": [{"question": 1, "choices": [1]}]}]}},
    {"question": {"id": 3, "wording": "Where do you usually charge it?", "choices": [], "audience": [{"conditions": [{"question": 2, "choices": [3]}]}]}},
    {"heading": "Work"},
    {"question": {"id": 4, "wording": "Do you travel to a job?", "choices": [{"id": 1, "label": "Yes"}, {"id": 2, "label": "No"}], "audience": []}},
    {"question": {"id": 5, "wording": "How do you usually get there?", "choices": [{"id": 1, "label": "Car"}, {"id": 2, "label": "Bus or train"}, {"id": 3, "label": "Bicycle"}, {"id": 4, "label": "On foot"}], "audience": [{"conditions": [{"question": 4, "choices": [1]}]}]}},
    {"question": {"id": 6, "wording": "Why do you leave the car at home?", "choices": [], "audience": [{"conditions": [{"question": 1, "choices": [1]}, {"question": 5, "choices": [2, 3, 4]}]}]}},
    {"heading": "Finally"},
    {"question": {"id": 7, "wording": "What would make your journeys easier?", "choices": [], "audience": []}}
  ]
}
