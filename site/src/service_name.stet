import ./services { Operation, Service }

// A service has the same color everywhere, which its class sets in style.css.
pub view ServiceName(service: Service) {
  <span class="service-name service-{service.name}">{service.label}</span>
}

pub view OperationName(operation: Operation) {
  <span class="operation-name"><ServiceName service={operation.service}/>" {operation.label}"</span>
}
